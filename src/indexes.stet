// How the saved rows are found, other than by their keys.
part of state

pub data LineIndexes {
  order: store.Index<(Moment, Int)>,  // every line, in the book's order
  counts: store.Index<Moment>,        // the counts that aren't struck out
  corrections: store.Index<Text>,     // by the id of the line that each one replaces
}

pub LineIndexes is store.Indexes<Text, Line> {
  fn add_keys(edit self, _id: Text, line: Line) {
    @order.add(line.place())
    if line.is_standing_count() { @counts.add(line.at) }
    if line.corrects is some(id) { @corrections.add(id) }
  }
}

pub data QuestionIndexes { ids: store.Index<Text>, people: store.Index<Text> }

pub QuestionIndexes is store.Indexes<QuestionKey, Private<Question>> {
  fn add_keys(edit self, key: QuestionKey, question: Private<Question>) {
    @ids.add_unique(key.1)
    @people.add(question.owner)
  }
}

pub data SettlementIndexes {
  order: store.Index<Moment>,     // every settlement, by when its last stretch ends
  standing: store.Index<Moment>,  // the same, of those that haven't lapsed or been undone
  counts: store.Index<Text>,      // those that stand, by the id of the count that ends each stretch
}

pub SettlementIndexes is store.Indexes<Text, Settlement> {
  fn add_keys(edit self, _id: Text, made: Settlement) {
    @order.add(made.terms.until())
    if not made.stands() { return }
    @standing.add(made.terms.until())
    match made.terms {
      :write_off(span) => @counts.add_unique(span.until_id)
      :miscount(first, second) => {
        @counts.add_unique(first.until_id)
        @counts.add_unique(second.until_id)
      }
    }
  }
}
