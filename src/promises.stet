// Rules 1, 2, 3 and 9 of NOTES.md, proved of the saved lines. summary.stet and months.stet claim
// that they show the figures that these are about. Nothing calls this code.
part proofs/promises

import time { YearMonth }
import server/backend { Now, User }
import ./calendar { Calendar }
import ./line { Line }
import ./months
import ./reckoning {
  amount_if, amount_paid, brought_in, comes_before, difference, flow_between, held, is_book,
  is_dated, is_from, latest_count, Place, same_sum, saved, saved_lines_are_a_book,
  stretch_difference, sum_dated,
}
import ./state { State }
import ./stretches
import ./summary

// Rule 1. Whatever is added, corrected or struck out before a count that stands, the summary says
// the same of what should be in the drawer now.
pub proof fn the_past_leaves_the_drawer_alone(
  user: User,
  before: State,
  after: State,
  count: Line,
) {
  require before.is_valid(), after.is_valid(), before.book is not none, after.book is not none
  require count.is_standing_count(), before.lines.row(count.id) == count
  require agree_on(before, after, line => line.place() >= count.place())
  claim if summary.current(user, before) returns was and summary.current(user, after) returns now {
    was?.drawer is not none and now?.drawer?.held == was?.drawer?.held
  }

  saved_lines_are_a_book(before)
  saved_lines_are_a_book(after)
  (a, b) = (saved(before), saved(after))
  prove every line in a {
    if line.place() >= count.place() { b.has(line) }
  }

  prove every line in b {
    if line.place() >= count.place() { a.has(line) }
  }

  prove a.has(count) and b.has(count)
  prove latest_count(a, none) == latest_count(b, none)
  same_sum(a, b, line => flow_between(line, latest_count(a, none), none))
  prove held(a, none) == held(b, none)
}

// Rule 2. A late entry changes the surplus or shortage of the stretch that it's dated in by its own
// amount, and no other's. Striking it out undoes just that.
pub proof fn a_late_entry_moves_its_own_stretch(
  without: State,
  within: State,
  late: Line,
  count: Line,
) {
  require without.is_valid(), within.is_valid()
  require late.kind is not :count, within.lines.row(late.id) == late
  require without.lines.row(late.id)?.stands() != true
  require agree_on(without, within, line => line.id != late.id)
  require count.is_standing_count()

  spec is_in_stretch = latest_count(saved(without), count.place()) is some(previous)
    and previous.at < late.at <= count.at
  claim stretch_difference(saved(within), count)
    == stretch_difference(saved(without), count) - (if is_in_stretch { late.flow() } else { 0 })

  saved_lines_are_a_book(without)
  saved_lines_are_a_book(within)
  (a, b) = (saved(without), saved(within))
  prove every line in a {
    if line.stands() { b.has(line) and line != late }
  }

  prove every line in b {
    if line != late { a.has(line) }
  }

  previous = latest_count(a, count.place())
  prove latest_count(b, count.place()) == previous
  at = b.find(late) else return
  same_sum(a, b.without(at), line => flow_between(line, previous, count.place()))
}

// Rule 3. What the drawer held at any moment, plus what has come in, less what has gone out, plus
// what each count has found since, is what should be there now.
pub fn no_money_goes_missing(db: State, since: Moment) -> ProofOnly<Bool> {
  claim result

  period = stretches.read(db, since)
  spec all = saved(db)
  proof if db.is_valid() {
    saved_lines_are_a_book(db)
    period.sums_as(all, since, none, line => brought_in(all, line))
  }

  proof_only(
    not db.is_valid()
      or held(all, none)
        == held(all, (since, 0)) + sum_dated(all, since, none, line => brought_in(all, line))
  )
}

// Rule 9. State.rules keeps a closed month's lines as they are. This is why that's enough: no
// later line has any effect on a month's sums.
pub proof fn later_lines_leave_a_month_alone(
  user: User,
  now: Now,
  before: State,
  after: State,
  month: YearMonth,
) {
  require before.is_valid(), after.is_valid(), after.book == before.book, 0 < month.year < 9998
  require before.book is some(book)
    and agree_on(before, after, line => line.at < Calendar(book).end_of(month))
  claim if months.statement(user, now, before, month) returns a
      and months.statement(user, now, after, month) returns b {
    (a.brought_forward, a.carried_forward) == (b.brought_forward, b.carried_forward)
      and a.opening_float == b.opening_float
      and (a.figures.takings, a.figures.float_added) == (b.figures.takings, b.figures.float_added)
      and (a.figures.paid_out, a.figures.banked) == (b.figures.paid_out, b.figures.banked)
      and (a.figures.short, a.figures.over) == (b.figures.short, b.figures.over)
  }

  book = before.book else return
  (start, end) = (Calendar(book).start_of(month.first_day()), Calendar(book).end_of(month))
  saved_lines_are_a_book(before)
  saved_lines_are_a_book(after)
  (x, y) = (saved(before), saved(after))
  prove start <= end
  prove share_the_past(x, y, end)
  same_past(x, y, end, (start, 0))
  same_totals(x, y, start, end)
}

// Whether each line that passes the test is the same in both books.
spec fn agree_on(a: State, b: State, test: fn(Line) -> Bool) -> Bool {
  every id: Text {
    (if a.lines.row(id) is some(line) and test(line) { b.lines.row(id) == line })
      and if b.lines.row(id) is some(line) and test(line) { a.lines.row(id) == line }
  }
}
