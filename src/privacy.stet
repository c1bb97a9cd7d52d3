// Proves that nothing that staff can read about the book depends on who was named as on duty at
// someone else's count, on other people's questions and answers, or on the bookkeeper's notes.
// Nothing calls this code.
import time { Date, YearMonth }
import zone { LocalTime }
import server/backend { Now, User }
import server/private_rows { Private }
import ../share/remark { Remark }
import ./access
import ./crews
import ./ledger
import ./months
import ./outlook
import ./questions
import ./roles { Role }
import ./spreadsheet
import ./state { Answer, Crew, Question, QuestionKey, State }
import ./stretches { Stretch }
import ./summary

// Another row to put under a key. None takes the row away, so even whether there is one is secret.
pub type Swap =
  | crew(id: Text, Crew)
  | question(QuestionKey, Private<Question>?)
  | answer(QuestionKey, Private<Answer>?)
  | note(id: Text, Private<Remark>)

pub fn the_ledger_keeps_secrets(
  edit db: State,
  user: User,
  now: Now,
  last_day: Date?,
  swap: Swap,
) -> ProofOnly<Bool> fails nothing {
  claim result

  before = outcome(() => ledger.week(user, now, db, last_day))
  swap_if_hidden(edit db, user, swap)
  prove every id: Text {
    identical(access.crew(db, user, id), access.crew(old db, user, id))
  }

  after = outcome(() => ledger.week(user, now, db, last_day))
  proof_only(identical(before, after))
}

pub fn the_summary_keeps_secrets(edit db: State, user: User, swap: Swap) -> ProofOnly<Bool>
    fails nothing {
  claim result

  before = outcome(() => summary.current(user, db))
  swap_if_hidden(edit db, user, swap)
  after = outcome(() => summary.current(user, db))
  proof_only(identical(before, after))
}

pub fn the_outlook_keeps_secrets(
  edit db: State,
  user: User,
  now: Now,
  when: LocalTime?,
  swap: Swap,
) -> ProofOnly<Bool> fails nothing {
  claim result

  before = outcome(() => outlook.at(user, now, db, when))
  swap_if_hidden(edit db, user, swap)
  after = outcome(() => outlook.at(user, now, db, when))
  proof_only(identical(before, after))
}

pub fn the_months_keep_secrets(edit db: State, user: User, now: Now, swap: Swap) -> ProofOnly<Bool>
    fails nothing {
  claim result

  before = outcome(() => months.list(user, now, db))
  swap_if_hidden(edit db, user, swap)
  after = outcome(() => months.list(user, now, db))
  proof_only(identical(before, after))
}

pub fn a_statement_keeps_secrets(
  edit db: State,
  user: User,
  now: Now,
  month: YearMonth,
  swap: Swap,
) -> ProofOnly<Bool> fails nothing {
  claim result

  before = outcome(() => months.statement(user, now, db, month))
  swap_if_hidden(edit db, user, swap)
  after = outcome(() => months.statement(user, now, db, month))
  proof_only(identical(before, after))
}

pub fn a_spreadsheet_keeps_secrets(
  edit db: State,
  user: User,
  now: Now,
  month: YearMonth,
  swap: Swap,
) -> ProofOnly<Bool> fails nothing {
  claim result

  before = outcome(() => spreadsheet.of_month(user, now, db, month))
  swap_if_hidden(edit db, user, swap)
  prove every id: Text {
    identical(access.crew(db, user, id), access.crew(old db, user, id))
  }

  prove every stretch: Stretch {
    identical(crews.on_duty(db, user, stretch), crews.on_duty(old db, user, stretch))
  }

  after = outcome(() => spreadsheet.of_month(user, now, db, month))
  proof_only(identical(before, after))
}

// A proof can't tell that a walk finds the same rows in a table that has changed, so these two
// leave out the questions themselves. questions.stet claims that staff are sent only their own.
pub fn waiting_questions_keep_secrets(edit db: State, user: User, swap: Swap) -> ProofOnly<Bool>
    fails nothing {
  claim result

  if swap is :question(_, _) { return proof_only(true) }
  before = outcome(() => questions.waiting(user, db))
  swap_if_hidden(edit db, user, swap)
  prove every key: QuestionKey {
    identical(access.question(db, user, key), access.question(old db, user, key))
      and identical(access.answer(db, user, key), access.answer(old db, user, key))
  }

  after = outcome(() => questions.waiting(user, db))
  proof_only(identical(before, after))
}

pub fn a_months_questions_keep_secrets(
  edit db: State,
  user: User,
  now: Now,
  month: YearMonth,
  swap: Swap,
) -> ProofOnly<Bool> fails nothing {
  claim result

  if swap is :question(_, _) { return proof_only(true) }
  before = outcome(() => questions.of_month(user, now, db, month))
  swap_if_hidden(edit db, user, swap)
  prove every key: QuestionKey {
    identical(access.question(db, user, key), access.question(old db, user, key))
      and identical(access.answer(db, user, key), access.answer(old db, user, key))
  }

  after = outcome(() => questions.of_month(user, now, db, month))
  proof_only(identical(before, after))
}

// This doesn't ask access.stet, or a mistake there would change the rule along with the code.
fn swap_if_hidden(edit db: State, user: User, swap: Swap) {
  if user.role >= Role.bookkeeper.rank() { return }
  match swap {
    :crew(id, crew) => if db.crews.get(id) is some(stored) and stored.owner != user.id {
      db.crews.put(id, Private(stored.owner, crew))
    }
    :question(key, question) => if db.questions.get(key)?.owner != user.id
        and question?.owner != user.id {
      if question is some(row) { db.questions.put(key, row) } else { db.questions.remove(key) }
    }
    :answer(key, answer) => if db.answers.get(key)?.owner != user.id and answer?.owner != user.id {
      if answer is some(row) { db.answers.put(key, row) } else { db.answers.remove(key) }
    }
    :note(id, note) => db.settlement_notes.put(id, note)
  }
}

// A refusal could give a name away too.
type Outcome<T, E> = replied(T) | refused(E)

fn outcome<T, E>(ask: fn() -> T fails E) -> Outcome<T, E> {
  :replied(ask() catch failure { return :refused(failure) })
}
