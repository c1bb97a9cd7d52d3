// What the entry form needs to say what a line would do, before it's saved.
import zone { LocalTime }
import server/backend { Now, User }
import ../share/money { Cents }
import ./access
import ./calendar { Calendar }
import ./gap { Gap }
import ./minutes
import ./state { State }
import ./stretches

// `held_then` is what a count should find, or none if its minute is taken. `gap` is that of the
// stretch that any other line would be in, or none if it's after the latest count.
pub data Outlook { held_then: Cents?, held_now: Cents, gap: Gap? }

// It's none if nothing can be dated then, or if a line dated then would come before the first
// count.
export query at(_: User, now: Now, db: State, when: LocalTime?) -> Outlook? {
  calendar = Calendar(access.book(db))
  then: Moment = when.map(local => calendar.moment(local)) else now
  if not (db.open_from <= then <= now) { return none }
  if stretches.last_count(db, before: then) is none { return none }

  // This begins just after that moment, so that what's brought forward has the lines dated at it.
  since = stretches.read(db, then + 1us)
  count_at = if when is none { then } else { minutes.time_for_count(db, then) }
  is_taken = when is not none and minutes.has_standing_count(db, then)
  held = since.rows.last_where(row => row.line.at <= count_at)?.held else since.held_before
  Outlook {
    held_then: if is_taken { none } else { held },
    held_now: since.held_after(),
    gap: stretches.around(db, then).map(stretch => Gap(stretch, calendar)),
  }
}
