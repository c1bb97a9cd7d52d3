// The ledger's pages, a week at a time.
import time { Date }
import zone { LocalTime }
import server/backend { Now, User }
import server/store
import ../share/kinds { Kind, Note }
import ../share/money { Amount, Cents }
import ./access
import ./account
import ./calendar { Calendar, days_after }
import ./people { Colleague }
import ./roles { Bookkeeper }
import ./shown_stretch { ShownStretch }
import ./state { Book, database, Name, State }
import ./stretches { Row }

// `by` is none if it was the line's author.
pub data StruckOut { at: LocalTime, reason: Text, is_replaced: Bool, by: Text? }

// `held` is none until the drawer has been counted, and on a line that's struck out.
pub data LedgerLine {
  key id: Text,
  kind: Kind,
  amount: Amount,
  note: Note,
  at: LocalTime,
  author: Text,
  entered_later: LocalTime?,
  flow: Cents,
  held: Cents?,
  stretch: ShownStretch?,
  struck: StruckOut?,
  is_correction: Bool,
  may_correct: Bool,
  on_duty: List<Colleague>?,  // none unless it's a count whose names this person may see
}

pub data Day { key date: Date, is_closed: Bool, brought_forward: Cents?, lines: List<LedgerLine> }

// `days` has the newest first. `earlier` and `later` are the last days of the weeks on either side.
pub data Week { days: List<Day>, today: Date, earlier: Date?, later: Date? }

// Gives the seven days that end on `last_day`, or today. It's none until the book is opened.
export query week(user: User, now: Now, db: State, last_day: Date?) -> Week? {
  book = try db.book
  calendar = Calendar(book)
  today = calendar.local(now).date
  (first, last) = ends_of_week(book, today, last_day)
  Week {
    days: first.through(last).reversed().map(date => day(db, user, calendar, date)),
    today,
    earlier: if first > book.first_day { days_after(first, -1) } else { none },
    later: if last < today { min(days_after(last, 7), today) } else { none },
  }
}

// The ids of the leavers' lines in that week that she may strike out. A query that takes `db` can't
// read the accounts, so this is apart from `week`.
export query leavers_lines(bookkeeper: Bookkeeper, now: Now, last_day: Date?) -> Set<Text> {
  (db, accounts) = (database.state(), database.members())
  book = access.book(db)
  calendar = Calendar(book)
  (first, last) = ends_of_week(book, calendar.local(now).date, last_day)
  (start, end) = (calendar.start_of(first), calendar.start_of(days_after(last, 1)))
  var ids = Set<Text>()
  for line in db.lines.all_by(it => it.order).from((start, 0)).before((end, 0)).values() {
    refusal = access.strike_refusal(db, accounts, bookkeeper.id, bookkeeper.role, line)
    if line.author_id != bookkeeper.id and refusal is none { ids.add(line.id) }
  }

  ids
}

fn ends_of_week(book: Book, today: Date, last_day: Date?) -> (Date, Date) {
  last = max(book.first_day, min(last_day else today, today))
  (max(book.first_day, days_after(last, -6)), last)
}

fn day(db: State, user: User, calendar: Calendar, date: Date) -> Day {
  period = stretches.read(db, calendar.start_of(date), calendar.start_of(days_after(date, 1)))
  Day {
    date,
    is_closed: calendar.start_of(date) < db.open_from,
    brought_forward: period.held_before,
    lines: period.rows.map(row => shown(db, user, calendar, row)),
  }
}

fn shown(db: State, user: User, calendar: Calendar, row: Row) -> LedgerLine {
  saved = row.line
  is_late = saved.written_at - saved.at >= 1m
  LedgerLine {
    id: saved.id,
    kind: saved.kind,
    amount: saved.amount,
    note: saved.note,
    at: calendar.local(saved.at),
    author: account.name_of(db, saved.author_id),
    entered_later: if is_late { calendar.local(saved.written_at) } else { none },
    flow: kinds.flow_of(saved.kind, saved.amount),
    held: if saved.stands() { row.held } else { none },
    stretch: row.stretch.map(stretch => ShownStretch(stretch, calendar)),
    struck: saved.struck.map(strike => StruckOut {
      at: calendar.local(strike.at),
      reason: strike.reason,
      is_replaced: strike.is_replaced,
      by: if strike.bookkeeper_id is some(id) { account.name_of(db, id) } else { none },
    }),
    is_correction: saved.corrects is not none,
    may_correct: access.correction_refusal(db, user.id, saved) is none,
    on_duty: named(db.names, access.crew(db, user, saved.id)),
  }
}

// This takes just the names, so that the proof in privacy.stet can see that it reads no crew.
fn named(names: store.Table<Text, Name>, crew: List<Text>?) -> List<Colleague>? {
  ids = try crew
  ids.map(id => Colleague { id, name: names.get(id) else "" })
}
