// The live summary beside the ledger. It covers every month that's still open.
import time { Date }
import zone { LocalTime }
import server/backend { User }
import ../share/money { Cents }
import ./account
import ./calendar { Calendar }
import ./figures { Figures }
import ./reckoning { latest_count, saved }
import ./state { State }
import ./stretches

// What should be in the drawer now, and the count that it goes by.
pub data Drawer { held: Cents, counted: Cents, counted_at: LocalTime, counted_by: Text }

// `drawer` is none until there has been a count.
pub data Summary { since: Date, drawer: Drawer?, figures: Figures }

// It's none until the book is opened.
export query current(_: User, db: State) -> Summary? {
  claim if succeeds { (result is none) == (db.book is none) }
  claim if succeeds and db.is_valid() and result is some(summary) {
    count = latest_count(saved(db), none)
    (summary.drawer is none) == (count is none)
      and (if summary.drawer is some(drawer) {
        drawer.held == reckoning.held(saved(db), none) and drawer.counted == count?.amount.units
      })
      and summary.figures.are_true_to(saved(db), db.open_from, none)
      and summary.figures.list_the_gaps(saved(db), db.open_from, none)
  }

  claim if succeeds and result is some(summary) {
    summary.figures.are_split_exactly() and summary.figures.are_settled_in(db)
  }

  calendar = Calendar(try db.book)
  period = stretches.read(db, db.open_from)
  sums = Figures(period, calendar)
  proof if db.is_valid() {
    reckoning.saved_lines_are_a_book(db)
    figures.are_true(sums, period, saved(db), db.open_from, none)
  }

  Summary {
    since: calendar.local(db.open_from).date,
    drawer: stretches.last_count(db).map(count => Drawer {
      held: period.held_after() else panic("it has been counted"),
      counted: count.amount.units,
      counted_at: calendar.local(count.at),
      counted_by: account.name_of(db, count.author_id),
    }),
    figures: sums,
  }
}
