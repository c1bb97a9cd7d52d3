// Who may see and do what. Everyone who is signed in may read every line, and add their own.
import calls
import server/backend { Tx, User }
import server/members { Members }
import server/private_rows
import ../share/remark { Remark }
import ./line { Line }
import ./roles { Role }
import ./state { Answer, Book, Question, QuestionKey, State }

pub fn book(db: State) -> Book {
  db.book else fail calls.invalid("The bookkeeper hasn't opened the book yet.")
}

// Returns why this person may not correct the line, or none if they may. The ledger asks this too,
// so the page offers only what the server would allow.
pub fn correction_refusal(db: State, user_id: Str, line: Line) -> Str? {
  claim (result is none)
    == (line.author_id == user_id and line.struck is none and line.at >= db.open_from)

  if line.author_id != user_id { return "You can only correct your own lines." }
  change_refusal(db, line)
}

// The same, for striking it out.
pub fn strike_refusal(db: State, accounts: Members, user_id: Str, role: Int, line: Line) -> Str? {
  claim (result is none)
    == (line.struck is none
      and line.at >= db.open_from
      and (line.author_id == user_id
        or (role >= Role.bookkeeper.rank() and accounts.get(line.author_id)?.disabled == true)))

  has_left = accounts.get(line.author_id)?.disabled == true
  if has_left and roles.with_rank(role) is :bookkeeper { return change_refusal(db, line) }
  correction_refusal(db, user_id, line)
}

fn change_refusal(db: State, line: Line) -> Str? {
  if not line.stands() { return "That line has already been corrected or struck out." }
  if line.at < db.open_from {
    return "That month has been closed, so its lines can't be changed."
  }

  none
}

// A line never changes until it's struck out, so one that still stands is just as its author saw
// it.
pub fn line_to_correct(db: State, user_id: Str, id: Str) -> Line {
  line = db.lines.get(id) else fail calls.not_found("There's no such line.")
  if correction_refusal(db, user_id, line) is some(reason) { fail calls.forbidden(reason) }
  line
}

pub fn line_to_strike_out(db: State, tx: Tx, id: Str) -> Line {
  line = db.lines.get(id) else fail calls.not_found("There's no such line.")
  if strike_refusal(db, tx.members, tx.user_id, tx.role, line) is some(reason) {
    fail calls.forbidden(reason)
  }

  line
}

// Returns the ids of those who were named as on duty at a count, or none if it's not for this
// person to see. If staff could read every count's, they could total the shortages themselves.
pub fn crew(db: State, user: User, count_id: Str) -> List<Text>? {
  claim if result is not none {
    user.role >= Role.bookkeeper.rank() or db.crews.row(count_id)?.owner == user.id
  }

  stored = try db.crews.get(count_id)
  if stored.owner != user.id and user.role < Role.bookkeeper.rank() { return none }
  stored.read(private_rows.read_as(stored.owner))?.ids
}

// Returns the id of the person who was asked and the question, or none if it's not for this person
// to see.
pub fn question(db: State, user: User, key: QuestionKey) -> (Text, Question)? {
  claim if result is not none {
    user.role >= Role.bookkeeper.rank() or db.questions.row(key)?.owner == user.id
  }

  stored = try db.questions.get(key)
  if stored.owner != user.id and user.role < Role.bookkeeper.rank() { return none }
  (stored.owner, try stored.read(private_rows.read_as(stored.owner)))
}

pub fn answer(db: State, user: User, key: QuestionKey) -> Answer? {
  claim if result is not none {
    user.role >= Role.bookkeeper.rank() or db.answers.row(key)?.owner == user.id
  }

  stored = try db.answers.get(key)
  if stored.owner != user.id and user.role < Role.bookkeeper.rank() { return none }
  stored.read(private_rows.read_as(stored.owner))
}

// Someone else's question is refused just as one that doesn't exist is.
pub fn question_to_answer(db: State, tx: Tx, id: Str) -> QuestionKey {
  no_such = "You haven't been asked that question."
  (key, stored) = db.questions.find(it => it.ids, id) else fail calls.not_found(no_such)
  if stored.owner != tx.user_id { fail calls.not_found(no_such) }
  if db.answers.has(key) { fail calls.invalid("You've already answered that question.") }
  if key.0 < db.open_from {
    fail calls.invalid("That month has been closed, so its questions can't be answered.")
  }

  key
}

// Having written it isn't enough, since a bookkeeper can be demoted.
pub fn settlement_note(db: State, user: User, id: Str) -> Remark? {
  claim if result is not none { user.role >= Role.bookkeeper.rank() }

  if user.role < Role.bookkeeper.rank() { return none }
  stored = try db.settlement_notes.get(id)
  stored.read(private_rows.read_as(stored.owner))
}
