// What the figures mean, for claims to be about. Nothing here is built. It goes by the lines' dates
// alone, so it takes them in any order, and knows nothing of indexes or of where a screen begins.
part proofs/reckoning

import ../share/kinds { Kind }
import ./drawer { should_hold }
import ./line { Line }
import ./state { State }

// A point in the book, as Line.place gives. Where it's optional, none is the end of the book.
pub type Place = (Moment, Int)

pub spec fn saved(db: State) -> [Line] { db.lines.entries().map(row => row.1) }

pub spec fn comes_before(line: Line, place: Place?) -> Bool {
  if place is some(limit) { line.place() < limit } else { true }
}

pub spec fn place_of(end: Moment?) -> Place? {
  if end is some(at) { (at, 0) } else { none }
}

pub spec fn is_dated(line: Line, start: Moment, end: Moment?) -> Bool {
  start <= line.at and comes_before(line, place_of(end))
}

pub spec fn latest_count(lines: [Line], place: Place?) -> Line? {
  claim if result is some(count) {
    lines.has(count) and count.is_standing_count() and comes_before(count, place)
  }

  claim every line in lines {
    if line.is_standing_count() and comes_before(line, place) {
      result is some(count) and line.at <= count.at
    }
  }

  last = try lines.last()
  other = latest_count(lines[..lines.size - 1], place)
  if not (last.is_standing_count() and comes_before(last, place)) { return other }
  if other is some(count) and count.at > last.at { other } else { last }
}

// What should be in the drawer: the latest count, plus what has come in and gone out since.
pub spec fn held(lines: [Line], place: Place?) -> Int {
  count = latest_count(lines, place)
  counted(count) + lines.sum(line => flow_between(line, count, place))
}

// Until the drawer has been counted, nobody knows what it holds.
pub spec fn known(lines: [Line], place: Place?) -> Int? {
  if latest_count(lines, place) is none { none } else { held(lines, place) }
}

pub spec fn is_first_count(lines: [Line], line: Line) -> Bool {
  line.is_standing_count() and latest_count(lines, line.place()) is none
}

// A count, less what came in between `start` and it, plus what went out.
pub spec fn worked_back(lines: [Line], count: Line, start: Moment) -> Int {
  count.amount.units - lines.sum(line => if start <= line.at <= count.at { line.flow() } else { 0 })
}

pub spec fn counted(count: Line?) -> Int {
  if count is some(line) { line.amount.units } else { 0 }
}

pub spec fn flow_between(line: Line, count: Line?, place: Place?) -> Int {
  is_since = if count is some(since) { line.at > since.at } else { true }
  if is_since and comes_before(line, place) { line.flow() } else { 0 }
}

// What a count found beyond what should have been there.
pub spec fn difference(lines: [Line], count: Line) -> Int {
  count.amount.units - held(lines, count.place())
}

// What a line added to the drawer, or a count found in it.
pub spec fn brought_in(lines: [Line], line: Line) -> Int {
  if line.is_standing_count() { difference(lines, line) } else { line.flow() }
}

// The book's first count ends no stretch, and so is neither short nor over.
pub spec fn stretch_difference(lines: [Line], line: Line) -> Int {
  ends_stretch = line.is_standing_count() and latest_count(lines, line.place()) is not none
  if ends_stretch { difference(lines, line) } else { 0 }
}

pub spec fn amount_if(line: Line, kind: Kind) -> Int {
  if line.struck is none and line.kind == kind { line.amount.units } else { 0 }
}

pub spec fn amount_paid(line: Line) -> Int {
  if line.struck is none and line.kind is :payout(_) { line.amount.units } else { 0 }
}

pub spec fn sum_dated(lines: [Line], start: Moment, end: Moment?, f: fn(Line) -> Int) -> Int {
  lines.sum(line => if is_dated(line, start, end) { f(line) } else { 0 })
}

// Whether a settlement that stands is of the stretch between these counts, at this difference.
pub spec fn has_settled(db: State, since_id: Str, until_id: Str, difference: Int) -> Bool {
  any id: Text {
    db.settlements.row(id) is some(made) and made.stands() and any span in made.terms.spans() {
      span.since_id == since_id and span.until_id == until_id and span.difference == difference
    }
  }
}

// ## Lists of lines

pub spec fn has_no_repeats(lines: [Line]) -> Bool {
  every j in 0..lines.size {
    every i in 0..j { lines[i] != lines[j] }
  }
}

pub spec fn is_in_order(lines: [Line]) -> Bool {
  every j in 0..lines.size {
    every i in 0..j { lines[i].place() <= lines[j].place() }
  }
}

// What State.is_valid says, of a list.
pub spec fn is_book(lines: [Line]) -> Bool {
  has_no_repeats(lines) and every a in lines {
    every b in lines {
      if a.is_standing_count() and b.is_standing_count() and a.at == b.at { a == b }
    }
  }
}
