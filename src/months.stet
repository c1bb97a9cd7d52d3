// Each month's statement. A stretch belongs to the month of the count that ends it, so nothing
// that's dated later can change a month's figures.
import calls
import fields
import time { Date, YearMonth }
import zone { LocalTime }
import server/backend { Now, User }
import ../share/money { Cents, Currency }
import ./access
import ./account
import ./calendar { Calendar }
import ./closing { Revision }
import ./figures { Figures }
import ./reckoning { saved }
import ./shown_stretch { ShownStretch }
import ./state { State }
import ./stretches { Period }

// A month that has ended is `ready` to close, or is `waiting` for an earlier one to be closed.
pub type Status = running | waiting | ready | closed

pub data Closed { by: Text, on: Date }

pub data MonthRow {
  key month: YearMonth,
  status: Status,
  takings: Cents,
  paid_out: Cents,
  short: Cents,
  over: Cents,
}

pub MonthRow is fields.Fields

// The stretch that runs over a month's end, if it hasn't been ended or doesn't balance.
pub type LastHours = uncounted(since: LocalTime) | unbalanced(ShownStretch)

// The sums that are brought and carried forward are none if the drawer hadn't been counted by then.
// The month of the book's first count has an `opening_float` instead, which is worked back from
// that count. `last_hours` is none unless the month is ready to close.
pub data Statement {
  revision: Revision,
  status: Status,
  closed: Closed?,
  currency: Currency,
  brought_forward: Cents?,
  opening_float: Cents?,
  figures: Figures,
  carried_forward: Cents?,
  last_hours: LastHours?,
}

// Once the drawer has been counted, a statement has one sum to begin from, and what it shows leads
// exactly from that to what's left.
spec fn Statement.balances(self) -> Bool {
  came_in = @figures.takings + @figures.float_added + @figures.over
  went_out = @figures.paid_out + @figures.banked + @figures.short
  match (@brought_forward, @opening_float) {
    (some(began), none) | (none, some(began)) => @carried_forward == began + came_in - went_out
    (none, none) => @carried_forward is none
    (some(_), some(_)) => false
  }
}

pub data Months { currency: Currency, rows: List<MonthRow> }

// Gives the newest month first.
export query list(_: User, now: Now, db: State) -> Months {
  book = access.book(db)
  calendar = Calendar(book)
  rows = book.first_day.year_month().through(calendar.month_of(now)).reversed().map(month => {
    Figures { takings, paid_out, short, over, .. } = Figures(read(db, calendar, month), calendar)
    MonthRow { month, status: status(db, calendar, month, now), takings, paid_out, short, over }
  })

  Months { currency: book.currency, rows }
}

export query statement(_: User, now: Now, db: State, month: YearMonth) -> Statement {
  claim if succeeds and db.is_valid() and db.book is some(book) and 0 < month.year < 9998 {
    (start, end) = (Calendar(book).start_of(month.first_day()), Calendar(book).end_of(month))
    result.brought_forward == reckoning.known(saved(db), (start, 0))
      and result.carried_forward == reckoning.known(saved(db), (end, 0))
      and result.figures.are_true_to(saved(db), start, end)
      and result.figures.list_the_gaps(saved(db), start, end)
      and result.balances()
      and every count in saved(db) {
        if reckoning.is_first_count(saved(db), count) and start <= count.at < end {
          result.opening_float == reckoning.worked_back(saved(db), count, start)
        }
      }
  }

  claim if succeeds {
    result.figures.are_split_exactly() and result.figures.are_settled_in(db)
  }

  calendar = calendar_with(db, month, now)
  period = read(db, calendar, month)
  sums = Figures(period, calendar)
  proof if db.is_valid() and 0 < month.year < 9998 {
    (start, end) = (calendar.start_of(month.first_day()), calendar.end_of(month))
    reckoning.saved_lines_are_a_book(db)
    figures.are_true(sums, period, saved(db), start, end)
    figures.balance(sums, period)
    period.opens_truly(saved(db), start, end)
  }

  stage = status(db, calendar, month, now)
  Statement {
    revision: Revision(db, calendar, month, period),
    status: stage,
    closed: db.closings.get(month.first_day())
      .map(it => Closed { by: account.name_of(db, it.by_id), on: calendar.local(it.at).date }),
    currency: access.book(db).currency,
    brought_forward: period.held_before,
    opening_float: period.opening_float(),
    figures: sums,
    carried_forward: period.held_after(),
    last_hours: if stage is :ready {
      last_hours(db, calendar, calendar.end_of(month))
    } else {
      none
    },
  }
}

// That stretch is a later month's, but closing this one shuts out its receipts from before `end`.
fn last_hours(db: State, calendar: Calendar, end: Moment) -> LastHours? {
  last_count = try stretches.last_count(db, before: end)
  stretch = stretches.around(db, end) else return :uncounted(since: calendar.local(last_count.at))
  if stretch.difference == 0 { none } else { :unbalanced(ShownStretch(stretch, calendar)) }
}

// Returns the book's calendar, or refuses if the month isn't in the book.
pub fn calendar_with(db: State, month: YearMonth, now: Moment) -> Calendar {
  book = access.book(db)
  calendar = Calendar(book)
  if month < book.first_day.year_month() or month > calendar.month_of(now) {
    fail calls.not_found("That month isn't in the book.")
  }

  calendar
}

pub fn read(db: State, calendar: Calendar, month: YearMonth) -> Period {
  stretches.read(db, calendar.start_of(month.first_day()), calendar.end_of(month))
}

fn status(db: State, calendar: Calendar, month: YearMonth, now: Moment) -> Status {
  end = calendar.end_of(month)
  if end <= db.open_from { return :closed }
  if end > now { return :running }
  if month == calendar.month_of(db.open_from) { :ready } else { :waiting }
}
