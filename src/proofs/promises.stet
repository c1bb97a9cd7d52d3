// Two books that have the same lines before some moment have the same figures before it.
part of promises

spec fn share_the_past(a: [Line], b: [Line], end: Moment) -> Bool {
  is_book(a)
    and is_book(b)
    and (every line in a { line.at >= end or b.has(line) })
    and every line in b { line.at >= end or a.has(line) }
}

proof fn same_past(a: [Line], b: [Line], end: Moment, place: Place) {
  require share_the_past(a, b, end), 0 <= place.1 <= 1, place <= (end, 0)
  claim latest_count(a, place) == latest_count(b, place) and held(a, place) == held(b, place)

  prove latest_count(a, place) == latest_count(b, place)

  same_sum(a, b, line => flow_between(line, latest_count(a, place), place))
}

proof fn same_dated_sum(
  a: [Line],
  b: [Line],
  start: Moment,
  end: Moment,
  f: fn(Line) -> Int,
  g: fn(Line) -> Int,
) {
  require share_the_past(a, b, end), every line in b { line.at >= end or f(line) == g(line) }
  claim sum_dated(a, start, end, f) == sum_dated(b, start, end, g)

  same_sum(a, b, line => if is_dated(line, start, end) { f(line) } else { 0 })
}

proof fn same_totals(a: [Line], b: [Line], start: Moment, end: Moment) {
  require share_the_past(a, b, end)
  claim sum_dated(a, start, end, line => amount_if(line, :takings))
    == sum_dated(b, start, end, line => amount_if(line, :takings))
  claim sum_dated(a, start, end, line => amount_if(line, :float_added))
    == sum_dated(b, start, end, line => amount_if(line, :float_added))
  claim sum_dated(a, start, end, line => amount_if(line, :banked))
    == sum_dated(b, start, end, line => amount_if(line, :banked))
  claim sum_dated(a, start, end, amount_paid) == sum_dated(b, start, end, amount_paid)
  claim sum_dated(a, start, end, line => max(0, -stretch_difference(a, line)))
    == sum_dated(b, start, end, line => max(0, -stretch_difference(b, line)))
  claim sum_dated(a, start, end, line => max(0, stretch_difference(a, line)))
    == sum_dated(b, start, end, line => max(0, stretch_difference(b, line)))

  prove every line in b {
    if line.at < end { stretch_difference(a, line) == stretch_difference(b, line) }
  } by {
    same_past(a, b, end, line.place())
  }

  same_dated_sum(
    a,
    b,
    start,
    end,
    line => amount_if(line, :takings),
    line => amount_if(line, :takings),
  )
  same_dated_sum(
    a,
    b,
    start,
    end,
    line => amount_if(line, :float_added),
    line => amount_if(line, :float_added),
  )
  same_dated_sum(
    a,
    b,
    start,
    end,
    line => amount_if(line, :banked),
    line => amount_if(line, :banked),
  )
  same_dated_sum(a, b, start, end, amount_paid, amount_paid)
  same_dated_sum(
    a,
    b,
    start,
    end,
    line => max(0, -stretch_difference(a, line)),
    line => max(0, -stretch_difference(b, line)),
  )
  same_dated_sum(
    a,
    b,
    start,
    end,
    line => max(0, stretch_difference(a, line)),
    line => max(0, stretch_difference(b, line)),
  )
}
