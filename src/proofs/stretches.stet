// The steps from the running sum of the lines that were read to what the whole book gives.
part of stretches

spec fn Row.is_ruled_from(self, lines: [Line], i: Int) -> Bool {
  if not (0 <= i < lines.size) { return false }
  previous = lines[..i].find_last_where(it => it.is_standing_count())
  @line == lines[i]
    and @held == drawer.should_hold(lines[..i + 1])
    and @difference == drawer.difference_at(lines[..i], @line)
    and (@stretch is not none) == (@line.is_standing_count() and previous is not none)
    and if @stretch is some(stretch) and previous is some(at) {
      stretch.count == @line and stretch.difference == @difference and stretch.since == lines[at].at
    }
}

// `lines` are those of `all` from the anchor up to `end`, in order.
spec fn is_window(lines: [Line], all: [Line], anchor: Line?, end: Moment?) -> Bool {
  reckoning.is_book(all)
    and is_in_order(lines)
    and has_no_repeats(lines)
    and (if anchor is some(count) { count.is_standing_count() and lines.has(count) })
    and (every line in lines { all.has(line) and comes_before(line, place_of(end)) })
    and every line in all {
      if is_from(line, anchor) and comes_before(line, place_of(end)) { lines.has(line) }
    }
}

proof fn row_is_true(row: Row, i: Int, lines: [Line], all: [Line], anchor: Line?, end: Moment?) {
  require is_window(lines, all, anchor, end), 0 <= i < lines.size, row.is_ruled_from(lines, i)
  require if anchor is some(count) { count.at < lines[i].at }
  claim row.is_true_to(all)

  line = lines[i]
  if line.is_standing_count() {
    reckoning.running_sum_is_held(lines[..i], all, anchor, line.place())
  }
}

proof fn period_is_true(
  period: Period,
  rows: [Row],
  lines: [Line],
  all: [Line],
  anchor: Line?,
  first: Int,
  start: Moment,
  end: Moment?,
) {
  require is_window(lines, all, anchor, end), start <= (end else start)
  require anchor == latest_count(all, (start, 0))
  require rows.size == lines.size, every i, row in rows { row.is_ruled_from(lines, i) }
  require 0 <= first <= lines.size, every i, line in lines { (line.at < start) == (i < first) }
  require period.rows == rows[first..], period.is_counted == (anchor is not none)
  require period.held_before == if first > 0 { rows[first - 1].held } else { 0 }
  claim period.is_true_to(all, start, end)

  reckoning.running_sum_is_held(lines[..first], all, anchor, (start, 0))
  reckoning.running_sum_is_held(lines, all, anchor, place_of(end))
  prove every i in first..lines.size { rows[i].is_true_to(all) } by {
    row_is_true(rows[i], i, lines, all, anchor, end)
  }

  prove period.rows.map(row => row.line) == lines[first..]
}

proof fn rows_add_up(rows: [Row], lines: [Line], first: Int, end: Int) {
  require rows.size == lines.size, every i, row in rows { row.is_ruled_from(lines, i) }
  require 0 <= first <= end <= lines.size
  claim drawer.should_hold(lines[..end])
    == drawer.should_hold(lines[..first])
      + rows[first..end].sum(row => row.line.flow() + row.difference)

  if first < end { rows_add_up(rows, lines, first, end - 1) }
}

// Adding something up over a period's rows is adding it up over the lines that are dated in it.
pub proof fn Period.sums_as(self, all: [Line], start: Moment, end: Moment?, f: fn(Line) -> Int) {
  require reckoning.is_book(all), @is_true_to(all, start, end)
  claim @rows.sum(row => f(row.line)) == reckoning.sum_dated(all, start, end, f)

  lines = @rows.map(row => row.line)
  reckoning.same_sum(lines, all, line => if is_dated(line, start, end) { f(line) } else { 0 })
}

// A period has an opening float just if the book's first count is in it.
pub proof fn Period.opens_truly(self, all: [Line], start: Moment, end: Moment) {
  require reckoning.is_book(all), @is_true_to(all, start, end), start <= end
  claim (@opening_float() is not none)
    == (latest_count(all, (start, 0)) is none and latest_count(all, (end, 0)) is not none)
  claim every count in all {
    if reckoning.is_first_count(all, count) and start <= count.at < end {
      @opening_float() == reckoning.worked_back(all, count, start)
    }
  }

  first = @rows.first_where(row => row.line.is_standing_count()) else return
  prove every count in all {
    if reckoning.is_first_count(all, count) and start <= count.at < end {
      count == first.line and first.stretch is none and latest_count(all, (start, 0)) is none
    }
  }

  prove if latest_count(all, (start, 0)) is none { first.stretch is none }
  reckoning.flow_splits(all, start, first.line.at)
}
