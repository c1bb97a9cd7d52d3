// Follows counts back through their corrections.
import ./line { Line }
import ./state { State }

// For each line's id, when it or a line that it corrects was first written as a count.
pub type Versions { first_counted: Map<Text, Moment?> }

// Traces each count among these lines. Staff can correct a line any number of times, so this visits
// each version just once.
pub fn Versions.new(db: State, lines: [Line]) -> Versions {
  var first_counted = Map<Text, Moment?>()
  for count in lines {
    if count.kind is not :count { continue }
    var untraced = List<Line>(), next: Line? = count
    while next is some(line) and not first_counted.has(line.id) {
      untraced.push(line)
      next = original_of(db, line)
    }

    var first = if next is some(traced) { first_counted.get(traced.id) else none } else { none }
    for line in reverse untraced {
      if line.kind is :count and first is none { first = line.written_at }
      first_counted[line.id] = first
    }
  }

  Versions { first_counted }
}

fn original_of(db: State, line: Line) -> Line? { db.lines.get(try line.corrects) }

// A correction is written later than the count that it corrects, but it's still the same count.
pub fn Versions.first_written(self, count: Line) -> Moment {
  first = @first_counted.get(count.id) else panic("each count was traced")
  first else panic("it's a count")
}
