// Reads part of the book, and rules it off into the stretches between its counts.
import ../share/kinds
import ../share/money { Cents }
import ./drawer
import ./line { Line }
import ./state { State }
import ./versions

// The time from one count to the next. `difference` is negative for a shortage, and
// `first_difference` is what that would be without the changes since `count` was made.
// `struck_counts` has the ids of the counts in it that were struck out, or corrected out of it.
pub data Stretch {
  since: Moment,
  count: Line,
  difference: Cents,
  first_difference: Cents,
  struck_counts: List<Text>,
}

// A line and its Tally. A count has the stretch that it ends, unless it's struck out or is the
// book's first.
pub data Row { line: Line, held: Cents, difference: Cents, stretch: Stretch? }

// `held_before` is what should have been in the drawer as the period began. `is_counted` says
// whether there had been a count by then, since until there is, nobody knows what the drawer holds.
pub data Period { held_before: Cents, is_counted: Bool, rows: List<Row> }

// Reads what's dated from `start` up to `end`, or to the end of the book.
pub fn read(db: State, start: Moment, end: Moment? = none) -> Period {
  anchor = last_count(db, before: start)
  var walk = db.lines.all_by(it => it.order).before(end.map(at => (at, 0)))
  if anchor is some(count) { walk = walk.from(count.place()) }
  rows = rule_off(db, walk.values())
  Period {
    held_before: rows.last_where(row => row.line.at < start)?.held else 0,
    is_counted: anchor is not none,
    rows: rows.filter(row => row.line.at >= start),
  }
}

pub fn last_count(db: State, before: Moment? = none) -> Line? {
  db.lines.all_by(it => it.counts).before(before).reversed().limit(1).values().first()
}

// Finds the stretch that a line would be in if it were dated `at`, once a count has ended that.
pub fn around(db: State, at: Moment) -> Stretch? {
  count = try db.lines.all_by(it => it.counts).from(at).limit(1).values().first()
  read(db, count.at, count.at + 1us).stretches().first()
}

pub fn Period.held_after(self) -> Cents { @rows.last()?.held else @held_before }

pub fn Period.stretches(self) -> List<Stretch> { @rows.filter_map(row => copy row.stretch) }

// What the book's first count found beyond the lines before it, if that count is in this period.
pub fn Period.opening_float(self) -> Cents? {
  @rows.first_where(row => row.line.is_standing_count() and row.stretch is none)?.difference
}

fn rule_off(db: State, lines: [Line]) -> List<Row> {
  var rows = List<Row>(), previous_count: Int? = none
  for i, tally in drawer.tally(lines) {
    line = lines[i]
    var stretch: Stretch? = none
    if line.is_standing_count() {
      stretch = previous_count.map(start => Stretch {
        since: lines[start].at,
        count: line,
        difference: tally.difference,
        first_difference: tally.difference + flow_since(made_at(db, line), lines[start..i]),
        struck_counts: versions.counts_that_left(db, lines[start..=i]),
      })

      previous_count = i
    }

    rows.push(Row { line, held: tally.held, difference: tally.difference, stretch })
  }

  rows
}

// Whatever is written after this is late for the count.
fn made_at(db: State, count: Line) -> Moment { max(count.at, versions.first_written(db, count)) }

// How much more these lines put in the drawer now than they did as the book stood `then`.
fn flow_since(then: Moment, lines: [Line]) -> Cents {
  stood = lines.filter(it => it.stood_at(then))
  lines.sum(it => it.flow()) - stood.sum(it => kinds.flow_of(it.kind, it.amount))
}
