// Finds who changed a stretch's counts afterwards, since that can take a shortage off someone.
import ./line { Line }
import ./state { State }
import ./stretches { Stretch }

// Takes stretches in the book's order, and returns those people's ids for each, by its count's id.
pub fn changers(db: State, stretches: [Stretch]) -> Map<Text, Set<Text>> {
  out_of_turn = written_out_of_turn(db, stretches.map(it => copy it.count))
  Map.of(stretches, stretch => {
    corrected = stretch.struck_counts.filter(it => it.struck?.is_replaced == true)
    var ids = Set.of(corrected.map(it => copy it.author_id))
    if stretch.count.corrects is not none or out_of_turn.has(stretch.count.id) {
      ids.add(stretch.count.author_id)
    }

    (copy stretch.count.id, ids)
  })
}

// The result has the id of each of these standing counts that was written when a later-dated count,
// struck through or not, was already in the book.
fn written_out_of_turn(db: State, counts: [Line]) -> Set<Text> {
  first = counts.first() else return Set()
  last_written = counts.map(it => it.written_at).max() else panic("there's a count")

  // Nothing is dated in the future, so a line that's dated after that was written after them all.
  lines = db.lines.all_by(it => it.order).from(first.place()).through((last_written, 1))
  var ids = Set<Text>(), earliest_written = last_written, earliest_later = last_written
  var moment = last_written
  for row in lines.reversed() {
    line = row.value()
    if line.kind is not :count { continue }

    // A count that's struck through can share a moment with another, and isn't later than it.
    if line.at < moment { (moment, earliest_later) = (line.at, earliest_written) }
    if earliest_later < line.written_at { ids.add(line.id) }
    earliest_written = min(earliest_written, line.written_at)
  }

  ids
}
