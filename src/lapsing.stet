// Ends the settlements that a line has made untrue. That's saved, and not worked out from the
// lines, so that a settlement stays lapsed even if its stretch goes back to what it was.
import ./settlement { Settlement }
import ./state { State }

// Call this once a line that's dated `at` has been written or struck out. A correction has to be
// whole by then, since one that changes no amount leaves its stretch settled.
pub fn lapse_around(edit db: State, at: Moment, now: Moment) {
  claim every id: Text {
    db.settlements.row(id) == (old db).settlements.row(id)
      or ((old db).settlements.row(id) is some(made)
        and made.stands()
        and made.terms.until() >= at
        and db.settlements.row(id) == Settlement { ..made, ended: :lapsed(at: now) })
  }

  for (id, made) in db.settlements_around(at) {
    if not db.bears_out(made.terms) {
      db.settlements.put(id, Settlement { ..made, ended: :lapsed(at: now) })
    }
  }
}
