// What the entry form needs to say what a line would do, before it's saved.
import zone { LocalTime }
import server/backend { Now, User }
import ../share/money { Cents }
import ./access
import ./calendar { Calendar }
import ./gap { Gap }
import ./state { State }
import ./stretches

// `gap` is that of the stretch that the time is in, or none if it's after the latest count.
pub data Outlook { held_then: Cents, held_now: Cents, gap: Gap? }

// It's none if nothing can be dated then, or if a line dated then would come before the first
// count.
export query at(_: User, now: Now, db: State, when: LocalTime?) -> Outlook? {
  calendar = Calendar(access.book(db))
  then: Moment = when.map(local => calendar.moment(local)) else now
  if not (db.open_from <= then <= now) { return none }
  if stretches.last_count(db, before: then) is none { return none }

  // This begins just after that moment, so that what's brought forward has the lines dated at it.
  since = stretches.read(db, then + 1us)
  Outlook {
    held_then: since.held_before,
    held_now: since.held_after(),
    gap: stretches.around(db, then).map(stretch => Gap(stretch, calendar)),
  }
}
