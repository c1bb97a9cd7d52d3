// Reads part of the book, and rules it off into the stretches between its counts.
//
// A stretch is the time from one count to the next, and one that doesn't balance is also called a
// gap. It has a type for each place that it goes:
// - Stretch, here, is worked out afresh from the lines, and stays on the server.
// - Span, in span.stet, is what a question or a settlement saves of one, and never changes.
// - ShownStretch and ShownSpan, in shown_stretch.stet, are those two on the café's clock, as the
//   page is given them.
part proofs/stretches

import ../share/kinds
import ../share/money { Cents }
import ../share/ways { Way }
import ./account
import ./drawer
import ./line { Line }
import ./reckoning {
  comes_before, has_no_repeats, is_dated, is_from, is_in_order, latest_count, place_of, saved,
}
import ./span { Span }
import ./state { State }
import ./versions { Versions }

// `difference` is negative for a shortage, and `first_difference` is what that would be without the
// changes since `count` was made. `struck_counts` has the counts that are dated in it, and have
// been struck out or corrected.
pub type Stretch {
  pub readonly since: Moment,
  pub readonly since_id: Text,  // the id of the count that begins it
  pub readonly count: Line,
  pub readonly difference: Cents,
  pub readonly first_difference: Cents,
  pub readonly struck_counts: List<Line>,
  pub readonly settled: Settled? = none,
}
  // A miscount never turns a shortage into a surplus, or a surplus into a shortage.
  claim 0 <= (@settled?.miscounted else 0) <= @difference.abs()

// What anyone may know of a stretch's settlement. Whatever isn't `miscounted` is written off.
pub data Settled { way: Way, by: Text, miscounted: Cents }

// What's left of its difference once any miscount is taken out.
pub fn Stretch.beyond_miscount(self) -> Cents {
  miscounted = @settled?.miscounted else 0
  if @difference < 0 { @difference + miscounted } else { @difference - miscounted }
}

pub fn Stretch.span(self) -> Span {
  Span {
    since_id: @since_id,
    until_id: @count.id,
    since: @since,
    until: @count.at,
    difference: @difference,
  }
}

// `held` is what should be in the drawer after the line. Here and in a Period, such a sum is none
// until the book's first count, since nobody knows it. A count has the stretch that it ends, unless
// it's struck out or is the book's first.
pub data Row { line: Line, held: Cents?, stretch: Stretch? }

// `held_before` is what should have been in the drawer as the period began.
pub data Period { held_before: Cents?, rows: List<Row> }

// A period has each of the lines that are dated in it, once, and its figures are what the whole
// book gives.
pub spec fn Period.is_true_to(self, all: [Line], start: Moment, end: Moment?) -> Bool {
  lines = @rows.map(row => row.line)
  @held_before == reckoning.known(all, (start, 0))
    and @held_after() == reckoning.known(all, place_of(end))
    and has_no_repeats(lines)
    and is_in_order(lines)
    and (every line in all {
      if is_dated(line, start, end) { lines.has(line) }
    })
    and every row in @rows {
      all.has(row.line) and is_dated(row.line, start, end) and row.is_true_to(all)
    }
}

pub spec fn Row.is_true_to(self, all: [Line]) -> Bool {
  if not @line.is_standing_count() { return @stretch is none }
  previous = latest_count(all, @line.place())
  (@stretch is none) == (previous is none)
    and if @stretch is some(stretch) {
      stretch.count == @line
        and stretch.difference == reckoning.difference(all, @line)
        and stretch.since == previous?.at
    }
}

// Once the drawer has been counted, a period has one sum to begin from, and its lines and stretches
// lead exactly from that to what's left.
pub spec fn Period.adds_up(self) -> Bool {
  change = @rows.sum(row => row.line.flow() + (row.stretch?.difference else 0))
  match (@held_before, @opening_float()) {
    (some(began), none) | (none, some(began)) => @held_after() == began + change
    (none, none) => @held_after() is none
    (some(_), some(_)) => false
  }
}

// A stretch is only shown as settled if a settlement that stands has its counts and its amount.
pub spec fn Row.is_settled_in(self, db: State) -> Bool {
  if @stretch is some(stretch) and stretch.settled is not none {
    reckoning.has_settled(db, stretch.since_id, stretch.count.id, stretch.difference)
  }
}

// Reads what's dated from `start` up to `end`, or to the end of the book.
pub fn read(db: State, start: Moment, end: Moment? = none) -> Period {
  claim if db.is_valid() and start <= (end else start) { result.is_true_to(saved(db), start, end) }
  claim if db.is_valid() and start <= (end else start) {
    reckoning.held(saved(db), place_of(end))
      == reckoning.held(saved(db), (start, 0))
        + result.rows.sum(row => reckoning.brought_in(saved(db), row.line))
  }

  claim result.adds_up()
  claim every row in result.rows { row.is_settled_in(db) }

  anchor = last_count(db, before: start)
  lines = lines_from(db, anchor, end)
  var rows = rule_off(db, lines)
  spec all_rows = rows
  first = lines.find_where(line => line.at >= start) else lines.size
  held_before = if first > 0 { rows[first - 1].held } else { none }
  rows.remove_range(0, first)
  period = Period { held_before, rows }

  proof period_adds_up(period, all_rows, lines, first)
  proof if db.is_valid() and start <= (end else start) {
    reckoning.saved_lines_are_a_book(db)
    period_is_true(period, all_rows, lines, saved(db), anchor, first, start, end)
  }

  period
}

pub fn last_count(db: State, before: Moment? = none) -> Line? {
  claim if db.is_valid() { result == latest_count(saved(db), place_of(before)) }

  found = db.lines.all_by(it => it.counts).before(before).reversed().limit(1).values().first()
  prove if found is some(count) {
    count.is_standing_count() and comes_before(count, place_of(before))
  }

  prove if found is some(count) {
    any id: Text { db.lines.row(id) == count }
  }

  prove every id: Text {
    if db.lines.row(id) is some(line)
        and line.is_standing_count()
        and comes_before(line, place_of(before)) {
      found is some(count) and line.at <= count.at
    }
  }

  proof if db.is_valid() { reckoning.saved_lines_are_a_book(db) }
  found
}

// Returns the lines from a count, or from the start of the book, up to `end`.
fn lines_from(db: State, anchor: Line?, end: Moment?) -> List<Line> {
  claim is_in_order(result) and has_no_repeats(result)
  claim every line in result { is_from(line, anchor) and comes_before(line, place_of(end)) }
  claim every line in result {
    any id: Text { db.lines.row(id) == line }
  }

  claim every id: Text {
    if db.lines.row(id) is some(line)
        and is_from(line, anchor)
        and comes_before(line, place_of(end)) {
      result.has(line)
    }
  }

  var walk = db.lines.all_by(it => it.order)
  if anchor is some(count) { walk = walk.from(count.place()) }
  lines = walk.before(end.map(at => (at, 0))).values()
  prove every line in lines { is_from(line, anchor) }
  prove every line in lines { comes_before(line, place_of(end)) }
  check_no_repeats(lines)
  lines
}

// Each line has one key in the index, but a proof can't tell from that that a walk gives it once.
fn check_no_repeats(lines: [Line]) {
  claim has_no_repeats(lines)

  for i in 1..lines.size {
    invariant every j in 0..i {
      every k in 0..j { is_ahead(lines[k], lines[j]) }
    }

    if not is_ahead(lines[i - 1], lines[i]) { panic("the index gives each line once, in order") }
  }
}

fn is_ahead(line: Line, next: Line) -> Bool {
  line.place() < next.place() or (line.place() == next.place() and line.id < next.id)
}

// Finds the stretch that a line would be in if it were dated `at`, once a count has ended that.
pub fn around(db: State, at: Moment) -> Stretch? {
  count = try db.lines.all_by(it => it.counts).from(at).limit(1).values().first()
  read(db, count.at, count.at + 1us).stretches().first()
}

pub fn Period.held_after(self) -> Cents? {
  if @rows.last() is some(row) { row.held } else { @held_before }
}

pub fn Period.stretches(self) -> List<Stretch> { @rows.filter_map(row => copy row.stretch) }

// What the drawer began this period with, worked back from the book's first count, if that's in it.
pub fn Period.opening_float(self) -> Cents? {
  if @held_before is not none { return none }
  first = try @rows.find_where(row => row.line.is_standing_count())
  @rows[first].line.amount.units - @rows[..first].sum(row => row.line.flow())
}

fn rule_off(db: State, lines: [Line]) -> List<Row> {
  claim result.size == lines.size
  claim every i, row in result { row.is_ruled_from(lines, i) }
  claim every row in result { row.is_settled_in(db) }

  history = Versions(db, lines)
  var rows = List<Row>(), previous_count: Int? = none
  for i, tally in drawer.tally(lines) {
    invariant rows.size == i and every j, row in rows { row.is_ruled_from(lines, j) }
    invariant every row in rows { row.is_settled_in(db) }
    invariant previous_count == lines[..i].find_last_where(it => it.is_standing_count())

    line = lines[i]
    var stretch: Stretch? = none
    if line.is_standing_count() {
      stretch = previous_count.map(start => with_settlement(db, Stretch {
        since: lines[start].at,
        since_id: lines[start].id,
        count: line,
        difference: tally.difference,
        first_difference: tally.difference + flow_since(made_at(history, line), lines[start..i]),
        struck_counts: lines[start..i].filter(it => it.kind is :count and not it.stands()),
      }))

      previous_count = i
    }

    rows.push(Row { line, held: if previous_count is none { none } else { tally.held }, stretch })
  }

  rows
}

fn with_settlement(db: State, take stretch: Stretch) -> Stretch {
  if stretch.difference == 0 { return stretch }
  (_, made) = db.settlements.find(it => it.counts, stretch.count.id) else return stretch
  if not made.terms.spans().has(stretch.span()) { return stretch }
  by = account.name_of(db, made.by_id)
  stretch.settled = Settled { way: made.terms.way(), by, miscounted: made.terms.miscounted() }
  stretch
}

// Whatever is written after this is late for the count.
fn made_at(history: Versions, count: Line) -> Moment { max(count.at, history.first_written(count)) }

// How much more these lines put in the drawer now than they did as the book stood `then`.
fn flow_since(then: Moment, lines: [Line]) -> Cents {
  stood = lines.filter(it => it.stood_at(then))
  lines.sum(it => it.flow()) - stood.sum(it => kinds.flow_of(it.kind, it.amount))
}
