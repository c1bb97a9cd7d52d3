// One line of the ledger.
import ../share/kinds { Kind, Note }
import ../share/money { Amount, Cents }

// A line is dated `at`, which is before `written_at` if it was entered late.
pub data Line {
  id: Text,
  kind: Kind,
  amount: Amount,
  note: Note,
  at: Moment,
  author_id: Text,
  written_at: Moment,
  struck: Strike? = none,
  corrects: Text? = none,  // the id of the line that was struck out to make way for this one
}

// `bookkeeper_id` is whoever struck out a leaver's line. It's none if the line's author did it.
pub data Strike { at: Moment, reason: Note, is_replaced: Bool, bookkeeper_id: Text? = none }

pub fn Line.stands(self) -> Bool { @struck is none }

// The id of whoever corrected it or struck it out, or none if it stands.
pub fn Line.struck_by(self) -> Text? {
  strike = try @struck
  strike.bookkeeper_id else @author_id
}

pub fn Line.stood_at(self, then: Moment) -> Bool {
  @written_at <= then and not (@struck is some(strike) and strike.at <= then)
}

pub fn Line.is_standing_count(self) -> Bool {
  claim result == (@kind is :count and @struck is none)

  @kind is :count and @stands()
}

// Where the line goes in the book. A count comes after whatever else is dated at the same moment.
pub fn Line.place(self) -> (Moment, Int) {
  (@at, if @kind is :count { 1 } else { 0 })
}

// The sums and their claims both rest on that order, so this says what it is.
pub proof fn places_go_by_date(line: Line, other: Line) {
  claim (line.place() < other.place())
    == (line.at < other.at
      or (line.at == other.at and line.kind is not :count and other.kind is :count))
}

pub fn Line.flow(self) -> Cents {
  // The sums and their claims both rest on this, so it has claims of its own.
  claim if @struck is not none or @kind is :count { result == 0 }
  claim if @struck is none and @kind is :takings | :float_added { result == @amount.units }
  claim if @struck is none and @kind is :payout(_) | :banked { result == -@amount.units }

  if @stands() { kinds.flow_of(@kind, @amount) } else { 0 }
}
