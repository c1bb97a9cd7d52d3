// Ends the settlements that a line has made untrue. That's saved, and not worked out from the
// lines, so that a settlement stays lapsed even if its stretch goes back to what it was.
import ./settlement { Settlement, Terms }
import ./span { Span }
import ./state { State }

// Call this once a line that's dated `at` has been written or struck out. A correction has to be
// whole by then, since one that changes no amount leaves its stretch settled.
pub fn lapse_around(edit db: State, at: Moment, now: Moment) {
  claim every id: Text {
    db.settlements.row(id) == (old db).settlements.row(id)
      or ((old db).settlements.row(id) is some(made)
        and made.stands()
        and made.terms.until() >= at
        and db.settlements.row(id) == Settlement { ..made, ended: :lapsed(at: now) })
  }

  for (id, made) in settlements_around(db, at) {
    if not bears_out(db, made.terms) {
      db.settlements.put(id, Settlement { ..made, ended: :lapsed(at: now) })
    }
  }
}

// The standing settlements that a line dated `at` could affect. They never overlap, so there are at
// most two, on either side of a count.
pub fn settlements_around(db: State, at: Moment) -> List<(Text, Settlement)> {
  claim every found in result {
    db.settlements.row(found.0) == found.1 and found.1.stands() and found.1.terms.until() >= at
  }

  next = db.settlements.all_by(it => it.standing).from(at).limit(2).to_list()
  prove every found in next { db.settlements.row(found.0) == found.1 }
  prove every found in next { found.1.stands() and found.1.terms.until() >= at }
  next.filter(((_, made)) => made.terms.since() <= at)
}

// Whether each of its stretches is still just as it was settled.
pub fn bears_out(db: State, terms: Terms) -> Bool {
  terms.spans().all(span => has_stretch(db, span))
}

// Whether the same two counts still stand, with none between them, and the same difference.
fn has_stretch(db: State, span: Span) -> Bool {
  lines = db.lines.all_by(it => it.order).from((span.since, 1)).through((span.until, 1)).values()
  [start, end] = lines.filter(it => it.is_standing_count()) else return false
  expected = start.amount.units + lines.sum(it => it.flow())
  (start.id, end.id, end.amount.units - expected) == (span.since_id, span.until_id, span.difference)
}
