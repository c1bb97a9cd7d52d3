// Writing in the book.
import calls
import zone { LocalTime }
import server/backend { Tx, User }
import server/private_rows { Private }
import ../share/kinds { Kind, Note }
import ../share/money { Amount }
import ./access
import ./calendar { Calendar }
import ./lapsing { lapse_around }
import ./line { Line, Strike }
import ./minutes { Timing }
import ./state { Crew, State }

// What a person fills in. `when` is on the café's clock, and is none for "just now". A count
// has the ids of those who were `on_duty` since the one before.
pub data Entry {
  kind: Kind,
  amount: Amount,
  note: Note = "",
  when: LocalTime? = none,
  on_duty: List<Text> = [],
}

// Returns the new line's id.
export mutation add(edit db: State, edit tx: Tx, entry: Entry) -> Text {
  claim if succeeds { db.lines.differs_only_at((old db).lines, result) }
  claim if succeeds {
    (old db).lines.row(result) is none and says(db.lines.row(result), entry)
  }

  claim if succeeds and entry.when is none { db.lines.row(result)?.at == tx.now }
  claim if succeeds and entry.kind is :count and entry.when is not none {
    ends_its_minute(db, result)
  }

  claim if succeeds and entry.kind is :count {
    every person in entry.on_duty { (old tx).members.get(person)?.disabled == false }
  }

  timing = Timing.of_new_line(Calendar(access.book(db)), entry.when, tx.now)
  crew = checked_ticks(db, tx, entry, already_named: [])
  write(edit db, edit tx, entry, crew, timing)
}

// Strikes out a line, and writes another in its place. Returns the new one's id.
export mutation correct(user: User, edit db: State, edit tx: Tx, id: Text, entry: Entry) -> Text {
  claim if succeeds {
    db.lines.row(id)?.stands() == false and says(db.lines.row(result), entry)
  }

  claim if succeeds {
    every other: Text {
      other == id or other == result or db.lines.row(other) == (old db).lines.row(other)
    }
  }

  claim if succeeds and entry.kind is :count {
    db.lines.row(result)?.at == (old db).lines.row(id)?.at or ends_its_minute(db, result)
  }

  claim if succeeds and entry.kind is :count {
    every person in entry.on_duty {
      (old tx).members.get(person)?.disabled == false
        or (access.crew(old db, user, id) is some(named) and named.has(person))
    }
  }

  claim if succeeds and (old db).is_valid() { db.is_valid() }

  original = access.line_to_correct(db, tx.user_id, id)
  timing = Timing.of_correction(Calendar(access.book(db)), entry.when, original)
  already_named = access.crew(db, user, id) else []
  crew = checked_ticks(db, tx, entry, already_named)
  is_same = (entry.kind, entry.amount) == (original.kind, original.amount)
    and entry.note.trim() == original.note
  if is_same and timing.given() == original.at and crew == already_named {
    fail calls.invalid("That's what the line already says.")
  }

  strike = Strike { at: stamp(edit db, tx.now), reason: "", is_replaced: true }
  db.lines.put(id, Line { ..original, struck: strike })
  correction = write(edit db, edit tx, entry, crew, timing, corrects: id)
  lapse_around(edit db, original.at, tx.now)
  correction
}

// For a line that shouldn't be there at all.
export mutation strike_out(edit db: State, edit tx: Tx, id: Text, reason: Note) {
  claim if succeeds {
    db.lines.row(id)?.stands() == false and db.lines.differs_only_at((old db).lines, id)
  }

  original = access.line_to_strike_out(db, tx, id)
  bookkeeper_id: Text? = if original.author_id == tx.user_id { none } else { tx.user_id }
  if bookkeeper_id is not none and reason.is_blank() {
    fail calls.invalid("Say why you're striking out their line.", field: "reason")
  }

  strike = Strike { at: stamp(edit db, tx.now), reason, is_replaced: false, bookkeeper_id }
  db.lines.put(id, Line { ..original, struck: strike })
  lapse_around(edit db, original.at, tx.now)
}

spec fn says(saved: Line?, entry: Entry) -> Bool {
  saved is some(line) and line.stands() and line.kind == entry.kind and line.amount == entry.amount
}

// Nothing in that count's minute is dated after it, and no other count stands there.
spec fn ends_its_minute(db: State, count_id: Str) -> Bool {
  db.lines.row(count_id) is some(count) and every id: Text {
    if db.lines.row(id) is some(line) and line.at.round_down(1m) == count.at.round_down(1m) {
      id == count_id or (line.at <= count.at and not line.is_standing_count())
    }
  }
}

fn write(
  edit db: State,
  edit tx: Tx,
  entry: Entry,
  crew: List<Text>,
  timing: Timing,
  corrects: Text? = none,
) -> Text {
  claim if succeeds and (old db).is_valid() { db.is_valid() }

  at = timing.time_for(db, entry.kind)
  check_date(db, at, tx.now)
  if entry.kind is :count {
    timing.check_room_for_count(db)
  } else if entry.amount == 0 {
    fail calls.invalid("Enter an amount above zero.", field: "amount")
  }

  id = tx.new_id()
  line = Line {
    id,
    kind: entry.kind,
    amount: entry.amount,
    note: Note.of(entry.note.trim()) else panic("trimming doesn't lengthen it"),
    at,
    author_id: tx.user_id,
    written_at: stamp(edit db, tx.now),
    corrects,
  }

  if entry.kind is :count { db.crews.insert(id, Private(tx.user_id, Crew { ids: crew })) }

  db.lines.insert(id, line)
  lapse_around(edit db, at, tx.now)
  id
}

// Several changes can share a millisecond, and a stretch has to tell which came after its count. So
// each gets a time that's later than the last one's.
fn stamp(edit db: State, now: Moment) -> Moment {
  db.last_written = max(now, db.last_written + 1us)
  db.last_written
}

// Gives each person once, in a fixed order. Someone who has left can stay on a count that's
// corrected, but can't be added to one.
fn checked_ticks(db: State, tx: Tx, entry: Entry, already_named: [Text]) -> List<Text> {
  if entry.kind is not :count { return [] }
  if not entry.on_duty.all(id => tx.members.get(id)?.disabled == false or already_named.has(id)) {
    fail calls.invalid("Someone who's ticked as on duty doesn't work here.")
  }

  db.names.all().keys().filter(id => entry.on_duty.has(id))
}

fn check_date(db: State, at: Moment, now: Moment) {
  // The rules would all hold if every date were refused, so this claims exactly which are accepted.
  claim succeeds == (db.open_from <= at <= now)

  if at > now {
    fail calls.invalid("That time hasn't come yet. Check the day and the time.")
  }

  if at >= db.open_from { return }
  if db.closings.size() == 0 { fail calls.invalid("That's before the book's first day.") }
  fail calls.invalid("That month has been closed, so nothing can be added. Tell the bookkeeper.")
}
