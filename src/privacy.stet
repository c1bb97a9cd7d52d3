// Proves that nothing that staff can read about the book depends on who was named as on duty at
// someone else's count. Nothing calls this code.
import time { Date, YearMonth }
import zone { LocalTime }
import server/backend { Now, User }
import server/private_rows { Private }
import ./access
import ./ledger
import ./months
import ./outlook
import ./roles { Role }
import ./spreadsheet
import ./state { Crew, State }
import ./summary

// Other names for the crew of the count with this id.
pub data Swap { id: Text, crew: Crew }

pub fn the_ledger_hides_a_crew(
  edit db: State,
  user: User,
  now: Now,
  last_day: Date?,
  swap: Swap,
) -> ProofOnly<Bool> fails nothing {
  claim result

  before = outcome(() => ledger.week(user, now, db, last_day))
  swap_if_hidden(edit db, user, swap)
  prove every id: Text {
    identical(access.crew(db, user, id), access.crew(old db, user, id))
  }

  after = outcome(() => ledger.week(user, now, db, last_day))
  proof_only(identical(before, after))
}

pub fn the_summary_hides_a_crew(edit db: State, user: User, swap: Swap) -> ProofOnly<Bool>
    fails nothing {
  claim result

  before = outcome(() => summary.current(user, db))
  swap_if_hidden(edit db, user, swap)
  after = outcome(() => summary.current(user, db))
  proof_only(identical(before, after))
}

pub fn the_outlook_hides_a_crew(
  edit db: State,
  user: User,
  now: Now,
  when: LocalTime?,
  swap: Swap,
) -> ProofOnly<Bool> fails nothing {
  claim result

  before = outcome(() => outlook.at(user, now, db, when))
  swap_if_hidden(edit db, user, swap)
  after = outcome(() => outlook.at(user, now, db, when))
  proof_only(identical(before, after))
}

pub fn the_months_hide_a_crew(edit db: State, user: User, now: Now, swap: Swap) -> ProofOnly<Bool>
    fails nothing {
  claim result

  before = outcome(() => months.list(user, now, db))
  swap_if_hidden(edit db, user, swap)
  after = outcome(() => months.list(user, now, db))
  proof_only(identical(before, after))
}

pub fn a_statement_hides_a_crew(
  edit db: State,
  user: User,
  now: Now,
  month: YearMonth,
  swap: Swap,
) -> ProofOnly<Bool> fails nothing {
  claim result

  before = outcome(() => months.statement(user, now, db, month))
  swap_if_hidden(edit db, user, swap)
  after = outcome(() => months.statement(user, now, db, month))
  proof_only(identical(before, after))
}

pub fn a_spreadsheet_hides_a_crew(
  edit db: State,
  user: User,
  now: Now,
  month: YearMonth,
  swap: Swap,
) -> ProofOnly<Bool> fails nothing {
  claim result

  before = outcome(() => spreadsheet.of_month(user, now, db, month))
  swap_if_hidden(edit db, user, swap)
  after = outcome(() => spreadsheet.of_month(user, now, db, month))
  proof_only(identical(before, after))
}

// This doesn't ask access.stet, or a mistake there would change the rule along with the code.
fn swap_if_hidden(edit db: State, user: User, swap: Swap) {
  stored = db.crews.get(swap.id) else return
  if stored.owner == user.id or user.role >= Role.bookkeeper.rank() { return }
  db.crews.put(swap.id, Private(stored.owner, swap.crew))
}

// A refusal could give a name away too.
type Outcome<T, E> = replied(T) | refused(E)

fn outcome<T, E>(ask: fn() -> T fails E) -> Outcome<T, E> {
  :replied(ask() catch failure { return :refused(failure) })
}
