// Where a line goes in its minute. People see and type only minutes, so nobody can say what came
// first within one, and this rule decides:
// - A line that's "just now" has its exact time, and keeps that if it's corrected where it is.
// - A count that's dated by hand comes after whatever is already in its minute, and is refused if a
//   count stands there. Any other line that's dated by hand goes at the start of its minute.
import calls
import zone { LocalTime }
import ../share/clock_face { without_seconds }
import ../share/kinds { Kind }
import ./calendar { Calendar }
import ./line { Line }
import ./state { State }

// ## The rule

pub type Timing = exact(Moment) | by_hand(Moment)

// `typed` is none for "just now".
pub fn Timing.of_new_line(calendar: Calendar, typed: LocalTime?, now: Moment) -> Timing {
  if typed is some(local) { :by_hand(calendar.moment(local)) } else { :exact(now) }
}

// If a correction that leaves the time alone lost its seconds, the line could cross a count.
pub fn Timing.of_correction(calendar: Calendar, typed: LocalTime?, original: Line) -> Timing {
  if typed is some(local) and not is_shown_as(calendar, original.at, local) {
    return :by_hand(calendar.moment(local))
  }

  // A count already has its place. Another kind of line may be about to become one.
  if original.kind is not :count and was_dated_by_hand(original) { return :by_hand(original.at) }
  :exact(original.at)
}

// This compares what the clock reads, and not `start_of`, since an hour that the clocks repeat has
// two minutes that read alike. A typed time means the first, so a line in the second would move.
fn is_shown_as(calendar: Calendar, at: Moment, typed: LocalTime) -> Bool {
  without_seconds(calendar.local(at)) == without_seconds(typed)
}

// The book doesn't save how a line was dated, so this goes by its having no seconds. A line that's
// "just now" passes for one only if it arrived in its minute's very first millisecond.
fn was_dated_by_hand(line: Line) -> Bool { line.at == start_of(line.at) }

// The time that was given, before a count is put in its place.
pub fn Timing.given(self) -> Moment {
  match self {
    :exact(at) | :by_hand(at) => at
  }
}

// The time that a line of this kind is saved with.
pub fn Timing.time_for(self, db: State, kind: Kind) -> Moment {
  if kind is :count and self is :by_hand(typed) { time_for_count(db, typed) } else { @given() }
}

// A count that's dated by hand needs its whole minute, since nobody can tell which came first.
pub fn Timing.is_minute_taken(self, db: State) -> Bool {
  self is :by_hand(typed) and has_standing_count(db, typed)
}

// Any count needs its own moment, or it would rule off a stretch with no time in it.
pub fn Timing.check_room_for_count(self, db: State) {
  claim fails == any id: Text {
    db.lines.row(id) is some(line) and line.is_standing_count() and match self {
      :exact(at) => line.at == at
      :by_hand(typed) => start_of(line.at) == start_of(typed)
    }
  }

  if @is_minute_taken(db) or db.lines.all_with_key(it => it.counts, @given()).count() > 0 {
    fail calls.invalid("The drawer was already counted at that time. Choose another minute.")
  }
}

// ## What's in a minute

// When its minute began. Every zone's clocks are a whole number of minutes from UTC.
pub fn start_of(at: Moment) -> Moment { at.round_down(1m) }

// The last moment in its minute. It's worked out as a Duration, so that it's exact for any Moment.
fn end_of(at: Moment) -> Moment {
  claim every other: Moment {
    (start_of(other) == start_of(at)) == (start_of(at) <= other <= result)
  }

  Moment.epoch() + ((at - Moment.epoch()).round_down(1m) + 1m - 1us)
}

// The lines that are dated in the same minute as `at`, struck through or not.
pub fn lines_in(db: State, at: Moment) -> List<Line> {
  db.lines.all_by(it => it.order).from((start_of(at), 0)).through((end_of(at), 1)).values()
}

// The count may share the last line's time, and still comes after it, since counts come last at any
// moment, in the order that they were written.
fn time_for_count(db: State, typed: Moment) -> Moment {
  claim start_of(result) == start_of(typed)
  claim every id: Text {
    if db.lines.row(id) is some(line) and start_of(line.at) == start_of(typed) { line.at <= result }
  }

  last_time_between(db, typed, end_of(typed)) else typed
}

fn last_time_between(db: State, start: Moment, end: Moment) -> Moment? {
  claim if result is some(at) { start <= at <= end }
  claim every id: Text {
    if db.lines.row(id) is some(line) and start <= line.at <= end {
      result is some(at) and line.at <= at
    }
  }

  walk = db.lines.all_by(it => it.order).from((start, 0)).through((end, 1))
  last = walk.reversed().limit(1).values().first()
  prove if last is some(found) { start <= found.at <= end }
  prove every id: Text {
    if db.lines.row(id) is some(line) and start <= line.at <= end {
      last is some(found) and line.at <= found.at
    }
  }

  last?.at
}

fn has_standing_count(db: State, at: Moment) -> Bool {
  claim result == any id: Text {
    db.lines.row(id) is some(line)
      and line.is_standing_count()
      and start_of(line.at) == start_of(at)
  }

  (start, end) = (start_of(at), end_of(at))
  first = db.lines.all_by(it => it.counts).from(start).through(end).limit(1).values().first()
  prove if first is some(count) { count.is_standing_count() and start <= count.at <= end }
  prove if first is some(count) {
    any id: Text { db.lines.row(id) == count }
  }

  prove every id: Text {
    if db.lines.row(id) is some(line) and line.is_standing_count() and start <= line.at <= end {
      first is not none
    }
  }

  first is not none
}
