// Follows counts back through their corrections.
import ./line { Line }
import ./state { State }

// A line and its corrections share an `original_id`, and are numbered in the order they were made.
// `first_counted` is when the first of them that's a count was written.
data Version { original_id: Text, number: Int, first_counted: Moment? }

pub type Versions { by_id: Map<Text, Version> }

// Traces each count among these lines. Staff can correct a line any number of times, so this visits
// each version just once.
pub fn Versions.new(db: State, lines: [Line]) -> Versions {
  var by_id = Map<Text, Version>()
  for count in lines {
    if count.kind is not :count { continue }
    var untraced = List<Line>(), next: Line? = count
    while next is some(line) and not by_id.has(line.id) {
      untraced.push(line)
      next = original_of(db, line)
    }

    for line in reverse untraced {
      version = version_after(if line.corrects is some(id) { by_id.get(id) } else { none }, line)
      by_id[line.id] = version
    }
  }

  Versions { by_id }
}

fn original_of(db: State, line: Line) -> Line? { db.lines.get(try line.corrects) }

fn version_after(earlier: Version?, line: Line) -> Version {
  var version = earlier else Version { original_id: line.id, number: 0, first_counted: none }
  version.number += 1
  if line.kind is :count and version.first_counted is none {
    version.first_counted = line.written_at
  }

  version
}

fn Versions.of(self, count: Line) -> read Version {
  @by_id.get(count.id) else panic("each count was traced")
}

// A correction is written later than the count that it corrects, but it's still the same count.
pub fn Versions.first_written(self, count: Line) -> Moment {
  @of(count).first_counted else panic("it's a count")
}

// Takes the lines from one standing count to the next, and returns the ids of the counts that have
// left that stretch, by being struck out, moved past another count or made another kind of line.
pub fn Versions.counts_that_left(self, lines: [Line]) -> List<Text> {
  counts = lines.filter(line => line.kind is :count)
  ending = counts.last() else return []
  var latest_here = Map<Text, Int>()
  for count in counts {
    version = @of(count)
    latest_here[version.original_id] =
      max(version.number, latest_here.get(version.original_id) else 0)
  }

  counts
    .filter(count => {
      strike = count.struck else return false
      if not strike.is_replaced { return true }

      // One that was put into a finished stretch and then corrected was only a slip in the date.
      version = @of(count)
      latest_here.get(version.original_id) == version.number
        and @first_written(count) < @first_written(ending)
    })
    .map(count => copy count.id)
}
