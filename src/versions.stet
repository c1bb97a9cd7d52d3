// Follows a count back through its corrections.
import ./line { Line }
import ./state { State }

// A correction is written later than the count that it corrects, but it's still the same count.
pub fn first_written(db: State, count: Line) -> Moment {
  var written_at = count.written_at, earlier = original_of(db, count)
  while earlier is some(line) {
    if line.kind is :count { written_at = line.written_at }
    earlier = original_of(db, line)
  }

  written_at
}

// Takes the lines from one standing count to the next, and returns the ids of the counts that have
// left that stretch, by being struck out, moved past another count or made another kind of line.
pub fn counts_that_left(db: State, lines: [Line]) -> List<Text> {
  counts = lines.filter(line => line.kind is :count)
  ending = counts.last() else return []
  superseded = originals_of(db, counts)
  counts
    .filter(count => {
      strike = count.struck else return false
      if not strike.is_replaced { return true }

      // One that was put into a finished stretch and then corrected was only a slip in the date.
      not superseded.has(count.id) and first_written(db, count) < first_written(db, ending)
    })
    .map(count => copy count.id)
}

// Returns the id of every line that these were corrected from, however many corrections ago.
fn originals_of(db: State, lines: [Line]) -> Set<Text> {
  var ids = Set<Text>()
  for line in lines {
    var earlier = original_of(db, line)
    while earlier is some(original) and not ids.has(original.id) {
      ids.add(original.id)
      earlier = original_of(db, original)
    }
  }

  ids
}

fn original_of(db: State, line: Line) -> Line? { db.lines.get(try line.corrects) }
