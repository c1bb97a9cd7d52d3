// Settling stretches, and undoing that.
import calls { Seen }
import time { YearMonth }
import zone { LocalTime }
import server/backend { Now, Tx, User }
import server/private_rows { Private }
import ../share/remark { Remark }
import ../share/ways { Way }
import ./access
import ./account
import ./calendar { Calendar }
import ./months
import ./roles { Bookkeeper }
import ./settlement { Settlement, Terms }
import ./shown_stretch { ShownStretch, ShownSpan }
import ./span { Span }
import ./state { State }
import ./unsettled

// Makes a settlement for each stretch.
export mutation write_off(
  _: Bookkeeper,
  edit db: State,
  edit tx: Tx,
  seen: Seen<List<ShownStretch>>,
  note: Remark,
) {
  settle(edit db, edit tx, :written_off, seen, note)
}

export mutation miscount(
  _: Bookkeeper,
  edit db: State,
  edit tx: Tx,
  seen: Seen<List<ShownStretch>>,
  note: Remark,
) {
  settle(edit db, edit tx, :miscount, seen, note)
}

export mutation undo(_: Bookkeeper, edit db: State, edit tx: Tx, id: Text) {
  unsettle(edit db, edit tx, id)
}

pub fn settle(edit db: State, edit tx: Tx, way: Way, seen: Seen<List<ShownStretch>>, note: Remark) {
  // Rule 12. A settlement never covers an amount that she didn't see.
  claim if succeeds {
    every id: Text {
      if db.settlements.row(id) is some(made) and (old db).settlements.row(id) != made {
        every span in made.terms.spans() { unsettled.was_seen(span, seen.value) }
      }
    }
  }

  spans = unsettled.as_seen(db, tx.now, seen)
  match way {
    :written_off => for span in spans { save(edit db, edit tx, :write_off(span), note) }
    :miscount => save(edit db, edit tx, miscount_of(spans), note)
  }
}

fn miscount_of(spans: [Span]) -> Terms {
  not_a_pair = "A miscount is two stretches that share a count, one short and one over."
  [one, other] = spans else fail calls.invalid(not_a_pair)
  (first, second) = if one.until < other.until { (one, other) } else { (other, one) }
  if first.until_id != second.since_id
      or not ways.are_opposite(first.difference, second.difference) {
    fail calls.invalid(not_a_pair)
  }

  :miscount(first, second)
}

fn save(edit db: State, edit tx: Tx, terms: Terms, note: Remark) {
  id = tx.new_id()
  db.settlements.insert(id, Settlement { terms, by_id: tx.user_id, at: tx.now })
  db.settlement_notes.insert(id, Private(tx.user_id, note))
}

// A settlement never changes until it ends, so one that still stands is just as she saw it.
pub fn unsettle(edit db: State, edit tx: Tx, id: Str) {
  made = db.settlements.get(id) else fail calls.not_found("There's no such settlement.")
  if not made.stands() {
    fail calls.invalid("That settlement has already lapsed or been undone.")
  }

  if made.terms.until() < db.open_from {
    fail calls.invalid("That month has been closed, so its settlements can't be undone.")
  }

  db.settlements.put(id, Settlement { ..made, ended: :undone(by_id: tx.user_id, at: tx.now) })
}

pub type Fate = stands | lapsed(at: LocalTime) | undone(by: Text, at: LocalTime)

// A settlement, as a bookkeeper's page is given it.
pub data Record {
  key id: Text,
  way: Way,
  gaps: List<ShownSpan>,
  by: Text,
  at: LocalTime,
  note: Text,
  fate: Fate,
}

// All of a month's settlements, from the earliest stretch on.
export query of_month(
  bookkeeper: Bookkeeper,
  now: Now,
  db: State,
  month: YearMonth,
) -> List<Record> {
  calendar = months.calendar_with(db, month, now)
  in_month(db, calendar, month).map(((id, made)) => Record {
    id,
    way: made.terms.way(),
    gaps: made.terms.spans().map(span => ShownSpan(span, calendar)),
    by: account.name_of(db, made.by_id),
    at: calendar.local(made.at),
    note: access.settlement_note(db, User.of_staff(bookkeeper), id) else panic("each has a note"),
    fate: match made.ended {
      none => :stands
      some(:lapsed(at)) => :lapsed(at: calendar.local(at))
      some(:undone(by_id, at)) => :undone(by: account.name_of(db, by_id), at: calendar.local(at))
    },
  })
}

pub fn in_month(db: State, calendar: Calendar, month: YearMonth) -> List<(Text, Settlement)> {
  (start, end) = (calendar.start_of(month.first_day()), calendar.end_of(month))
  db.settlements.all_by(it => it.order).from(start).before(end).to_list()
}
