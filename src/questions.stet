// The bookkeeper's questions about stretches, and their answers.
import calls { Seen }
import time { YearMonth }
import zone { LocalTime }
import server/backend { Now, Tx, User }
import server/private_rows { Private }
import ../share/remark { Remark }
import ./access
import ./account
import ./calendar { Calendar }
import ./months
import ./roles { Bookkeeper, Role }
import ./shown_stretch { ShownStretch, ShownSpan }
import ./state { Answer, Question, QuestionKey, State }
import ./unsettled

pub data Reply { text: Text, at: LocalTime }

// A question, as the page is given it.
pub data Exchange {
  key id: Text,
  gap: ShownSpan,
  asked_by: Text,
  asked_of: Text,
  asked_at: LocalTime,
  text: Text,
  reply: Reply?,
}

// `seen` has one stretch. Returns the question's id.
export mutation ask(
  _: Bookkeeper,
  edit db: State,
  edit tx: Tx,
  seen: Seen<List<ShownStretch>>,
  person_id: Text,
  text: Remark,
) -> Text {
  [span] = unsettled.as_seen(db, tx.now, seen) else fail calls.invalid("Ask about one stretch.")
  if tx.members.get(person_id)?.disabled != false {
    fail calls.invalid("Choose someone who still works here.", field: "person_id")
  }

  id = tx.new_id()
  question = Question { span, text, by_id: tx.user_id, at: tx.now }
  db.questions.insert((span.until, id), Private(person_id, question))
  id
}

export mutation answer(edit db: State, edit tx: Tx, id: Text, text: Remark) {
  key = access.question_to_answer(db, tx, id)
  db.answers.insert(key, Private(tx.user_id, Answer { text, at: tx.now }))
}

// The questions that this person has still to answer, from the earliest stretch on.
export query waiting(user: User, db: State) -> List<Exchange> {
  claim if succeeds { are_for(user, db, result) }

  calendar = Calendar(db.book else return [])
  readable(db, user, calendar, open_for(db, user.id)).filter(it => it.reply is none)
}

// Those of a month's questions that this person may read, in the same order.
export query of_month(user: User, now: Now, db: State, month: YearMonth) -> List<Exchange> {
  claim if succeeds { are_for(user, db, result) }

  calendar = months.calendar_with(db, month, now)
  (start, end) = (calendar.start_of(month.first_day()), calendar.end_of(month))
  readable(db, user, calendar, between(db, start, end))
}

// These two are apart from the queries, so that privacy.stet can see that they read no answer.
fn open_for(db: State, person_id: Str) -> List<QuestionKey> {
  db.questions.all_with_key(it => it.people, person_id).from(db.open_from).keys()
}

fn between(db: State, start: Moment, end: Moment) -> List<QuestionKey> {
  db.questions.all().from(start).before(end).keys()
}

// Rule 8. Staff are sent only the questions that were put to them.
spec fn are_for(user: User, db: State, exchanges: [Exchange]) -> Bool {
  user.role >= Role.bookkeeper.rank() or every exchange in exchanges {
    any key: QuestionKey {
      key.1 == exchange.id and db.questions.row(key)?.owner == user.id
    }
  }
}

// The proofs in privacy.stet can follow a `map` that reads secrets, if the filtering is done apart.
fn readable(db: State, user: User, calendar: Calendar, keys: [QuestionKey]) -> List<Exchange> {
  present(keys.map(key => shown(db, user, calendar, key)))
}

fn present(found: [Exchange?]) -> List<Exchange> { found.filter_map(it => copy it) }

fn shown(db: State, user: User, calendar: Calendar, key: QuestionKey) -> Exchange? {
  (person_id, question) = try access.question(db, user, key)
  Exchange {
    id: key.1,
    gap: ShownSpan(question.span, calendar),
    asked_by: account.name_of(db, question.by_id),
    asked_of: account.name_of(db, person_id),
    asked_at: calendar.local(question.at),
    text: question.text,
    reply: access.answer(db, user, key)
      .map(it => Reply { text: it.text, at: calendar.local(it.at) }),
  }
}
