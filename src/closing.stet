// Closing a month, which fixes it for good.
import calls { Seen }
import time { YearMonth }
import server/backend { Tx }
import ./calendar { Calendar }
import ./months
import ./roles { Bookkeeper }
import ./settling
import ./state { Closing, State }
import ./stretches { Period }

// Tells whether a month has changed since the bookkeeper saw it. Lines are only ever added and
// struck out, and settlements made and ended, so if these counts are the same, then so are they.
// Staff are sent this too, so it mustn't count questions.
pub data Revision { month: YearMonth, lines: Int, struck_out: Int, settlement_changes: Int }

pub fn Revision.new(db: State, calendar: Calendar, month: YearMonth, period: Period) -> Revision {
  settlements = settling.in_month(db, calendar, month)
  Revision {
    month,
    lines: period.rows.size,
    struck_out: period.rows.count(row => not row.line.stands()),
    settlement_changes: settlements.size + settlements.count(((_, made)) => not made.stands()),
  }
}

export mutation close(_: Bookkeeper, edit db: State, edit tx: Tx, seen: Seen<Revision>) {
  month = seen.value.month
  calendar = months.calendar_with(db, month, tx.now)
  end = calendar.end_of(month)
  if end <= db.open_from { fail calls.invalid("That month has already been closed.") }
  if end > tx.now {
    fail calls.invalid("A month can't be closed until it has ended.")
  }

  oldest = calendar.month_of(db.open_from)
  if month != oldest {
    fail calls.invalid("Close {time.month_names[oldest.month - 1]} {oldest.year} first.")
  }

  seen.check_unchanged(Revision(db, calendar, month, months.read(db, calendar, month)))
  db.closings.insert(month.first_day(), Closing { by_id: tx.user_id, at: tx.now })
  db.open_from = end
}
