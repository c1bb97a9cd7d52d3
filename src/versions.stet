// Follows a count back through its corrections.
import ./line { Line }
import ./state { State }

// A correction is written later than the count that it corrects, but it's still the same count.
pub fn first_written(db: State, count: Line) -> Moment {
  var written_at = count.written_at, earlier = original_of(db, count)
  while earlier is some(line) {
    if line.kind is :count { written_at = line.written_at }
    earlier = original_of(db, line)
  }

  written_at
}

fn original_of(db: State, line: Line) -> Line? { db.lines.get(try line.corrects) }
