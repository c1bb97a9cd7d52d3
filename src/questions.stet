// The bookkeeper's questions about stretches, and their answers.
import calls { Seen }
import time { YearMonth }
import zone { LocalTime }
import server/backend { Now, Tx, User }
import server/private_rows { Private }
import ../share/remark { Remark }
import ./access
import ./account
import ./calendar { Calendar }
import ./gap { Gap, PastGap }
import ./months
import ./roles { Bookkeeper }
import ./state { Answer, Question, QuestionKey, State }
import ./unsettled

pub data Reply { text: Text, at: LocalTime }

// A question, as the page is given it.
pub data Exchange {
  key id: Text,
  gap: PastGap,
  asked_by: Text,
  asked_of: Text,
  asked_at: LocalTime,
  text: Text,
  reply: Reply?,
}

// `seen` has one stretch. Returns the question's id.
export mutation ask(
  _: Bookkeeper,
  edit db: State,
  edit tx: Tx,
  seen: Seen<List<Gap>>,
  person_id: Text,
  text: Remark,
) -> Text {
  [span] = unsettled.as_seen(db, tx.now, seen) else fail calls.invalid("Ask about one stretch.")
  if tx.members.get(person_id)?.disabled != false {
    fail calls.invalid("Choose someone who still works here.", field: "person_id")
  }

  id = tx.new_id()
  question = Question { span, text, by_id: tx.user_id, at: tx.now }
  db.questions.insert((span.until, id), Private(person_id, question))
  id
}

export mutation answer(edit db: State, edit tx: Tx, id: Text, text: Remark) {
  key = access.question_to_answer(db, tx, id)
  db.answers.insert(key, Private(tx.user_id, Answer { text, at: tx.now }))
}

// The questions that this person has still to answer, from the earliest stretch on.
export query waiting(user: User, db: State) -> List<Exchange> {
  calendar = Calendar(db.book else return [])
  keys = put_to(db, user.id).filter(key => key.0 >= db.open_from and not db.answers.has(key))
  keys.filter_map(key => shown(db, user, calendar, key))
}

// Those of a month's questions that this person may read, in the same order.
export query of_month(user: User, now: Now, db: State, month: YearMonth) -> List<Exchange> {
  calendar = months.calendar_with(db, month, now)
  (start, end) = (calendar.start_of(month.first_day()), calendar.end_of(month))
  keys = db.questions.all().from(start).before(end).keys()
  keys.filter_map(key => shown(db, user, calendar, key))
}

fn put_to(db: State, person_id: Str) -> List<QuestionKey> {
  db.questions.all_with_key(it => it.people, person_id).keys()
}

fn shown(db: State, user: User, calendar: Calendar, key: QuestionKey) -> Exchange? {
  (person_id, question) = try access.question(db, user, key)
  Exchange {
    id: key.1,
    gap: PastGap(question.span, calendar),
    asked_by: account.name_of(db, question.by_id),
    asked_of: account.name_of(db, person_id),
    asked_at: calendar.local(question.at),
    text: question.text,
    reply: access.answer(db, user, key)
      .map(it => Reply { text: it.text, at: calendar.local(it.at) }),
  }
}
