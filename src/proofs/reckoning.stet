// Why a running sum in the book's order gives what reckoning.stet says.
part of reckoning

pub proof fn saved_lines_are_a_book(db: State) {
  require db.is_valid()
  claim is_book(saved(db))
  claim every line in saved(db) { db.lines.row(line.id) == line }
  claim every id: Text {
    if db.lines.row(id) is some(line) { saved(db).has(line) }
  }
}

// Two lists have the same sum if they have the same lines, apart from those that add nothing.
pub proof fn same_sum(a: [Line], b: [Line], f: fn(Line) -> Int) {
  require has_no_repeats(a), has_no_repeats(b)
  require every line in a { f(line) == 0 or b.has(line) }
  require every line in b { f(line) == 0 or a.has(line) }
  claim a.sum(f) == b.sum(f)

  if a.last() is some(last) {
    rest = a[..a.size - 1]
    if b.find(last) is some(at) { same_sum(rest, b.without(at), f) } else { same_sum(rest, b, f) }
  }
}

// The running sum of some lines in order is what all the lines give, if it begins at a count or at
// the start of the book, and leaves none out.
pub proof fn running_sum_is_held(run: [Line], all: [Line], anchor: Line?, place: Place?) {
  require is_book(all), has_no_repeats(run), is_in_order(run)
  require if anchor is some(count) { count.is_standing_count() and run.has(count) }
  require every line in run {
    all.has(line) and (comes_before(line, place) or not line.stands())
  }

  require every line in all {
    if line.stands() and comes_before(line, place) and is_from(line, anchor) { run.has(line) }
  }

  claim should_hold(run) == held(all, place)

  count = latest_count(all, place)
  sums_from_last_count(run, count, place)
  same_sum(run, all, line => flow_between(line, count, place))
}

pub spec fn is_from(line: Line, anchor: Line?) -> Bool {
  if anchor is some(count) { count.place() <= line.place() } else { true }
}

proof fn sums_from_last_count(run: [Line], count: Line?, place: Place?) {
  require is_in_order(run)
  require if count is some(it) { it.is_standing_count() and run.has(it) }
  require every line in run { comes_before(line, place) or not line.stands() }
  require every line in run {
    if line.is_standing_count() { count is some(it) and (line.at < it.at or line == it) }
  }

  claim should_hold(run) == counted(count) + run.sum(line => flow_between(line, count, place))

  if run.last() is some(last) and not last.is_standing_count() {
    sums_from_last_count(run[..run.size - 1], count, place)
  }
}
