// The screens and the form have only minutes, though a line that's "just now" has its exact time.
import ./line { Line }
import ./state { State }

// When its minute began. Every zone's clocks are a whole number of minutes from UTC.
pub fn start_of(at: Moment) -> Moment { at.round_down(1m) }

// The last moment in its minute. It's worked out as a Duration, so that it's exact for any Moment.
fn end_of(at: Moment) -> Moment {
  claim every other: Moment {
    (start_of(other) == start_of(at)) == (start_of(at) <= other <= result)
  }

  Moment.epoch() + ((at - Moment.epoch()).round_down(1m) + 1m - 1us)
}

// The lines that are dated in the same minute as `at`, struck through or not.
pub fn lines_in(db: State, at: Moment) -> List<Line> {
  db.lines.all_by(it => it.order).from((start_of(at), 0)).through((end_of(at), 1)).values()
}

// The exact time for a count that's dated by hand. The book can't know the order within a minute,
// so it follows whatever is there. It may share the last line's time, and still comes after it,
// since counts come last at any moment, in the order that they were written.
pub fn time_for_count(db: State, typed: Moment) -> Moment {
  claim start_of(result) == start_of(typed)
  claim every id: Text {
    if db.lines.row(id) is some(line) and start_of(line.at) == start_of(typed) { line.at <= result }
  }

  last_time_between(db, typed, end_of(typed)) else typed
}

fn last_time_between(db: State, start: Moment, end: Moment) -> Moment? {
  claim if result is some(at) { start <= at <= end }
  claim every id: Text {
    if db.lines.row(id) is some(line) and start <= line.at <= end {
      result is some(at) and line.at <= at
    }
  }

  walk = db.lines.all_by(it => it.order).from((start, 0)).through((end, 1))
  last = walk.reversed().limit(1).values().first()
  prove if last is some(found) { start <= found.at <= end }
  prove every id: Text {
    if db.lines.row(id) is some(line) and start <= line.at <= end {
      last is some(found) and line.at <= found.at
    }
  }

  last?.at
}

pub fn has_standing_count(db: State, at: Moment) -> Bool {
  claim result == any id: Text {
    db.lines.row(id) is some(line)
      and line.is_standing_count()
      and start_of(line.at) == start_of(at)
  }

  (start, end) = (start_of(at), end_of(at))
  first = db.lines.all_by(it => it.counts).from(start).through(end).limit(1).values().first()
  prove if first is some(count) { count.is_standing_count() and start <= count.at <= end }
  prove if first is some(count) {
    any id: Text { db.lines.row(id) == count }
  }

  prove every id: Text {
    if db.lines.row(id) is some(line) and line.is_standing_count() and start <= line.at <= end {
      first is not none
    }
  }

  first is not none
}
