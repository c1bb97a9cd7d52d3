// What the entry form needs to say what a line would do, before it's saved.
import zone { LocalTime }
import server/backend { Now, User }
import ../share/money { Cents }
import ./access
import ./calendar { Calendar }
import ./minutes { Timing }
import ./shown_stretch { ShownStretch }
import ./state { State }
import ./stretches

// What a count should find, unless it would be refused.
pub type ForCount = expects(Cents) | minute_taken

// `stretch` is the one that any other line would be in, or none if it's after the latest count.
pub data Outlook { for_count: ForCount, held_now: Cents, stretch: ShownStretch? }

// It's none if nothing can be dated then, or if a line dated then would come before the first
// count.
export query at(_: User, now: Now, db: State, when: LocalTime?) -> Outlook? {
  calendar = Calendar(access.book(db))
  timing = Timing.of_new_line(calendar, when, now)
  then = timing.given()
  if not (db.open_from <= then <= now) { return none }
  if stretches.last_count(db, before: then) is none { return none }

  // This begins just after where a count would go, so that it brings forward every line before it.
  since = stretches.read(db, timing.time_for(db, :count) + 1us)
  (some(held_then), some(held_now)) =
    (since.held_before, since.held_after()) else panic("it had been counted by then")
  Outlook {
    for_count: if timing.is_minute_taken(db) { :minute_taken } else { :expects(held_then) },
    held_now,
    stretch: stretches.around(db, then).map(stretch => ShownStretch(stretch, calendar)),
  }
}
