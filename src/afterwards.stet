// Finds who changed a stretch's counts afterwards, since that can take a shortage off someone.
import ./line { Line }
import ./minutes
import ./state { State }
import ./stretches { Stretch }

// Takes a period's stretches, and returns those people's ids for each, by its count's id.
pub fn changers(db: State, stretches: [Stretch]) -> Map<Text, Set<Text>> {
  first = stretches.first() else return Map()
  opening = db.lines.get(first.since_id) else panic("a count begins it")
  counts = [opening] + stretches.map(it => copy it.count)
  out_of_turn = written_out_of_turn(db, counts)

  // Many counts can share a minute, so each minute is read just once.
  end_minutes = Set.of(counts.map(it => minutes.start_of(it.at))).keys()
  struck_in = Map.of(end_minutes, minute => (minute, strikers(minutes.lines_in(db, minute))))

  var changers = Map<Text, Set<Text>>()
  for i, stretch in stretches {
    var ids = strikers(stretch.struck_counts)
    for count in counts[i..i + 2] {
      if count.corrects is not none or out_of_turn.has(count.id) { ids.add(count.author_id) }
      for id in struck_in.get(minutes.start_of(count.at)) else panic("it was read") { ids.add(id) }
    }

    changers[stretch.count.id] = ids
  }

  changers
}

// The ids of those who corrected or struck out a count among these lines.
fn strikers(lines: [Line]) -> Set<Text> {
  Set.of(lines.filter(it => it.kind is :count).filter_map(it => it.struck_by()))
}

// The result has the id of each of these standing counts that was written when a later-dated count,
// struck through or not, was already in the book.
fn written_out_of_turn(db: State, counts: [Line]) -> Set<Text> {
  first = counts.first() else return Set()
  last_written = counts.map(it => it.written_at).max() else panic("there's a count")

  // Nothing is dated in the future, so a line that's dated after that was written after them all.
  lines = db.lines.all_by(it => it.order).from(first.place()).through((last_written, 1))
  var ids = Set<Text>(), earliest_written = last_written, earliest_later = last_written
  var moment = last_written
  for row in lines.reversed() {
    line = row.value()
    if line.kind is not :count { continue }

    // A count that's struck through can share a moment with another, and isn't later than it.
    if line.at < moment { (moment, earliest_later) = (line.at, earliest_written) }
    if earliest_later < line.written_at { ids.add(line.id) }
    earliest_written = min(earliest_written, line.written_at)
  }

  ids
}
