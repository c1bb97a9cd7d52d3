// One line of the ledger.
import ../share/kinds { Kind, Note }
import ../share/money { Amount }

// A line is dated `at`, which is before `written_at` if it was entered late.
pub data Line {
  id: Text,
  kind: Kind,
  amount: Amount,
  note: Note,
  at: Moment,
  author_id: Text,
  written_at: Moment,
  struck: Strike? = none,
  corrects: Text? = none,  // the id of the line that was struck out to make way for this one
}

pub data Strike { at: Moment, reason: Note, is_replaced: Bool }

pub fn Line.stands(self) -> Bool { @struck is none }

pub fn Line.is_standing_count(self) -> Bool { @kind is :count and @stands() }

// Where the line goes in the book. A count comes after whatever else is dated at the same moment.
pub fn Line.place(self) -> (Moment, Int) {
  (@at, if @kind is :count { 1 } else { 0 })
}
