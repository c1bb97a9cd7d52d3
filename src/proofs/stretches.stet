// The steps from the running sum of the lines that were read to what the whole book gives.
part of stretches

spec fn Row.is_ruled_from(self, lines: [Line], i: Int) -> Bool {
  if not (0 <= i < lines.size) { return false }
  previous = lines[..i].find_last_where(it => it.is_standing_count())
  @line == lines[i]
    and @held == known_after(lines[..i + 1])
    and (@stretch is not none) == (@line.is_standing_count() and previous is not none)
    and if @stretch is some(stretch) and previous is some(at) {
      stretch.count == @line
        and stretch.difference == drawer.difference_at(lines[..i], @line)
        and stretch.since == lines[at].at
    }
}

spec fn known_after(lines: [Line]) -> Int? {
  if lines.any(it => it.is_standing_count()) { drawer.should_hold(lines) } else { none }
}

// `lines` are those of `all` from the anchor up to `end`, in order.
spec fn is_window(lines: [Line], all: [Line], anchor: Line?, end: Moment?) -> Bool {
  reckoning.is_book(all)
    and is_in_order(lines)
    and has_no_repeats(lines)
    and (if anchor is some(count) { count.is_standing_count() and lines.has(count) })
    and (every line in lines { all.has(line) and comes_before(line, place_of(end)) })
    and every line in all {
      if is_from(line, anchor) and comes_before(line, place_of(end)) { lines.has(line) }
    }
}

proof fn row_is_true(row: Row, i: Int, lines: [Line], all: [Line], anchor: Line?, end: Moment?) {
  require is_window(lines, all, anchor, end), 0 <= i < lines.size, row.is_ruled_from(lines, i)
  require if anchor is some(count) { count.at < lines[i].at }
  claim row.is_true_to(all)

  line = lines[i]
  if line.is_standing_count() {
    reckoning.running_sum_is_held(lines[..i], all, anchor, line.place())
  }
}

proof fn period_is_true(
  period: Period,
  rows: [Row],
  lines: [Line],
  all: [Line],
  anchor: Line?,
  first: Int,
  start: Moment,
  end: Moment?,
) {
  require is_window(lines, all, anchor, end), start <= (end else start)
  require anchor == latest_count(all, (start, 0))
  require rows.size == lines.size, every i, row in rows { row.is_ruled_from(lines, i) }
  require 0 <= first <= lines.size, every i, line in lines { (line.at < start) == (i < first) }
  require period.rows == rows[first..]
  require period.held_before == if first > 0 { rows[first - 1].held } else { none }
  claim period.is_true_to(all, start, end)
  claim reckoning.held(all, place_of(end))
    == reckoning.held(all, (start, 0)) + period.rows.sum(row => reckoning.brought_in(all, row.line))

  reckoning.running_sum_is_held(lines[..first], all, anchor, (start, 0))
  reckoning.running_sum_is_held(lines, all, anchor, place_of(end))
  prove every i in first..lines.size { rows[i].is_true_to(all) } by {
    row_is_true(rows[i], i, lines, all, anchor, end)
  }

  prove period.rows.map(row => row.line) == lines[first..]
  run_adds_up(lines, all, anchor, end, first, lines.size)
}

proof fn run_adds_up(
  lines: [Line],
  all: [Line],
  anchor: Line?,
  end: Moment?,
  first: Int,
  last: Int,
) {
  require is_window(lines, all, anchor, end), 0 <= first <= last <= lines.size
  require every i in first..last {
    if anchor is some(count) { count.at < lines[i].at }
  }

  claim drawer.should_hold(lines[..last])
    == drawer.should_hold(lines[..first])
      + lines[first..last].sum(line => reckoning.brought_in(all, line))

  if first == last { return }
  run_adds_up(lines, all, anchor, end, first, last - 1)
  line = lines[last - 1]
  if line.is_standing_count() {
    reckoning.running_sum_is_held(lines[..last - 1], all, anchor, line.place())
  }
}

proof fn period_adds_up(period: Period, rows: [Row], lines: [Line], first: Int) {
  require rows.size == lines.size, every i, row in rows { row.is_ruled_from(lines, i) }
  require 0 <= first <= lines.size, period.rows == rows[first..]
  require period.held_before == if first > 0 { rows[first - 1].held } else { none }
  claim period.adds_up()

  if period.held_before is not none {
    rows_add_up(rows, lines, first, lines.size)
  } else if period.rows.find_where(row => row.line.is_standing_count()) is some(at) {
    prove lines[first + at].is_standing_count()
    prove every i in 0..first + at { not lines[i].is_standing_count() }
    prove every row in period.rows[..at + 1] { row.stretch is none }
    prove period.rows[..at + 1].sum(row => row.line.flow() + (row.stretch?.difference else 0))
      == period.rows[..at].sum(row => row.line.flow())
    prove period.rows[at + 1..] == rows[first + at + 1..]
    rows_add_up(rows, lines, first + at + 1, lines.size)
  }
}

proof fn rows_add_up(rows: [Row], lines: [Line], first: Int, end: Int) {
  require rows.size == lines.size, every i, row in rows { row.is_ruled_from(lines, i) }
  require 0 <= first <= end <= lines.size, lines[..first].any(it => it.is_standing_count())
  claim drawer.should_hold(lines[..end])
    == drawer.should_hold(lines[..first])
      + rows[first..end].sum(row => row.line.flow() + (row.stretch?.difference else 0))

  if first < end { rows_add_up(rows, lines, first, end - 1) }
}

// Adding something up over a period's rows is adding it up over the lines that are dated in it.
pub proof fn Period.sums_as(self, all: [Line], start: Moment, end: Moment?, f: fn(Line) -> Int) {
  require reckoning.is_book(all), @is_true_to(all, start, end)
  claim @rows.sum(row => f(row.line)) == reckoning.sum_dated(all, start, end, f)

  lines = @rows.map(row => row.line)
  reckoning.same_sum(lines, all, line => if is_dated(line, start, end) { f(line) } else { 0 })
}

// A period has an opening float just if the book's first count is in it.
pub proof fn Period.opens_truly(self, all: [Line], start: Moment, end: Moment) {
  require reckoning.is_book(all), @is_true_to(all, start, end), start <= end
  claim (@opening_float() is not none)
    == (latest_count(all, (start, 0)) is none and latest_count(all, (end, 0)) is not none)
  claim every count in all {
    if reckoning.is_first_count(all, count) and start <= count.at < end {
      @opening_float() == reckoning.worked_back(all, count, start)
    }
  }

  if @held_before is not none { return }
  at = @rows.find_where(row => row.line.is_standing_count()) else return
  first = @rows[at].line
  prove every count in all {
    if reckoning.is_first_count(all, count) and start <= count.at < end { count == first }
  }

  prove every row in @rows[..at] { row.line.at <= first.at }
  prove every row in @rows[at..] { row.line.at > first.at or row.line.flow() == 0 }
  prove @rows.sum(row => if row.line.at <= first.at { row.line.flow() } else { 0 })
    == @rows[..at].sum(row => row.line.flow())
  prove reckoning.sum_dated(all, start, end, line => if line.at <= first.at {
    line.flow()
  } else {
    0
  }) == all.sum(line => if start <= line.at <= first.at { line.flow() } else { 0 })

  @sums_as(all, start, end, line => if line.at <= first.at { line.flow() } else { 0 })
}
