// What the server saves. The rules that every change has to follow are in rules/.
part indexes, validity
part rules/all, rules/book, rules/closing, rules/lines, rules/names, rules/questions
part rules/settlements

import time { Date }
import server/members
import server/private_rows { Private }
import server/saved_state
import server/store
import ../share/money { Currency }
import ../share/remark { Remark }
import ./account
import ./calendar { Calendar }
import ./lapsing
import ./line { Line }
import ./roles { Role }
import ./settlement { Settlement, Terms }
import ./span { Span }

// A form shows the message that follows each `where`.
pub type Name = Text
  where not it.is_blank() and it.char_count() <= 100, "Enter a name of up to 100 characters."

// What the bookkeeper chose when she opened the book. `zone` is a name such as Europe/London.
pub data Book {
  cafe: Name,
  currency: Currency,
  zone: Text,
  first_day: Date,
  is_sample: Bool = false,
}

// Who worked during the stretch that a count ends. Its owner is whoever made the count.
pub data Crew { ids: List<Text> }

pub data Closing { by_id: Text, at: Moment }

// The owner of a question, and of its answer, is the person who was asked.
pub data Question { span: Span, text: Remark, by_id: Text, at: Moment }
pub data Answer { text: Remark, at: Moment }

// When its stretch ended, which decides its month, and then its id.
pub type QuestionKey = (Moment, Text)

pub type State {
  pub names: store.Table<Text, Name> = store.Table(),  // by account id
  pub book: Book? = none,
  pub lines: store.Table<Text, Line, store.InMemory, LineIndexes> = store.Table(),  // by id
  pub crews: store.Table<Text, Private<Crew>> = store.Table(),  // by the count's id
  pub questions: store.Table<QuestionKey, Private<Question>, store.InMemory, QuestionIndexes> =
    store.Table(),
  pub answers: store.Table<QuestionKey, Private<Answer>> = store.Table(),
  // by id
  pub settlements: store.Table<Text, Settlement, store.InMemory, SettlementIndexes> = store.Table(),
  pub settlement_notes: store.Table<Text, Private<Remark>> = store.Table(),  // by the same id

  // Whatever is dated before this is closed. It begins as the start of the book's first day, and
  // closing a month moves it to the end of that month.
  pub open_from: Moment = Moment.epoch(),
  pub closings: store.Table<Date, Closing> = store.Table(),  // by the month's first day

  // When a line was last written or struck out.
  pub last_written: Moment = Moment.epoch(),
}

pub State is store.Tables

pub const database = saved_state.Database<State>.new()

// People sign in with an email address that they've shown is theirs. Their session is in a cookie.
pub const store_options: saved_state.Options = saved_state.Options {
  members: members.Options {
    token_transport: :cookie,
    names: :confirmed_emails,
    top_role: Role.bookkeeper.rank(),  // so that a bookkeeper who leaves can be removed by another
  },
}
