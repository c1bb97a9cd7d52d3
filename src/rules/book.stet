// Opening the book, and loading and throwing away the sample.
part of state

fn opening_rule(before: State, after: State, edit tx: saved_state.Tx) {
  opened_once = after.book == before.book or (before.book is none and is_bookkeeper(tx))
  kept_opened_once = tx.keeps_rule("only the bookkeeper opens the book, once", opened_once)
  proved require kept_opened_once
}

// The sample comes with its made-up staff, and lines by them.
fn loads_sample(before: State, after: State) -> Bool {
  before.book is none and after.book?.is_sample == true
}

fn throws_sample_away(before: State, after: State, tx: saved_state.Tx) -> Bool {
  is_bookkeeper(tx) and before.book?.is_sample == true and after.book is none
}

fn nothing_left_rule(after: State, edit tx: saved_state.Tx) {
  is_blank = after.lines.size() == 0
    and after.crews.size() == 0
    and after.closings.size() == 0
    and after.questions.size() == 0
    and after.answers.size() == 0
    and after.settlements.size() == 0
    and after.settlement_notes.size() == 0
  tx.guard_rule("nothing is left of a sample that's thrown away", is_blank)
}
