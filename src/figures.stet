// Adds up a period, for the live summary and for a month's statement.
part proofs/figures

import ../share/kinds { Category, Kind }
import ../share/money { Cents }
import ./calendar { Calendar }
import ./line { Line }
import ./reckoning { amount_if, amount_paid, is_dated, stretch_difference, sum_dated }
import ./shown_stretch { ShownStretch }
import ./state { State }
import ./stretches { Period, Stretch }

pub data Spent { key category: Category, cents: Cents }

// What has become of a period's shortages, or of its surpluses.
pub data Split { miscounted: Cents = 0, written_off: Cents = 0, unexplained: Cents = 0 }

// Every sum is positive. Shortages and surpluses are kept apart, since £10 found on Monday doesn't
// explain £10 lost on Friday.
pub data Figures {
  takings: Cents,
  float_added: Cents,
  paid_out: Cents,
  banked: Cents,
  spending: List<Spent>,  // the largest first
  short: Cents,
  over: Cents,
  short_split: Split,
  over_split: Split,
  explained: Cents,  // how much late entries have taken off the shortages
  // the stretches that don't balance, settled or not, largest shortage first
  gaps: List<ShownStretch>,
}

// Each sum is what the lines that are dated in the period give.
pub spec fn Figures.are_true_to(self, all: [Line], start: Moment, end: Moment?) -> Bool {
  @takings == sum_dated(all, start, end, line => amount_if(line, :takings))
    and @float_added == sum_dated(all, start, end, line => amount_if(line, :float_added))
    and @banked == sum_dated(all, start, end, line => amount_if(line, :banked))
    and @paid_out == sum_dated(all, start, end, amount_paid)
    and @short == sum_dated(all, start, end, line => max(0, -stretch_difference(all, line)))
    and @over == sum_dated(all, start, end, line => max(0, stretch_difference(all, line)))
    and every spent in @spending {
      spent.cents == sum_dated(all, start, end, line => amount_if(line, :payout(spent.category)))
    }
}

// The stretches that are listed are those that don't balance, each with its own difference.
pub spec fn Figures.list_the_gaps(self, all: [Line], start: Moment, end: Moment?) -> Bool {
  (every gap in @gaps {
    any count in all { is_dated(count, start, end) and is_gap_at(gap, count, all) }
  })
    and every count in all {
      if is_dated(count, start, end) and stretch_difference(all, count) != 0 {
        any gap in @gaps { is_gap_at(gap, count, all) }
      }
    }
}

// Rule 11. What's unexplained is just what the stretches that are listed as unsettled add up to.
pub spec fn Figures.are_split_exactly(self) -> Bool {
  @short_split.makes(@short)
    and @over_split.makes(@over)
    and @short_split.unexplained == @gaps.sum(gap => max(0, -unsettled_in(gap)))
    and @over_split.unexplained == @gaps.sum(gap => max(0, unsettled_in(gap)))
}

spec fn unsettled_in(gap: ShownStretch) -> Int {
  if gap.settled is none { gap.difference } else { 0 }
}

spec fn Split.makes(self, whole: Int) -> Bool {
  @miscounted + @written_off + @unexplained == whole
    and @miscounted >= 0
    and @written_off >= 0
    and @unexplained >= 0
}

// Rule 12. No stretch is listed as settled at an amount that its settlement doesn't have.
pub spec fn Figures.are_settled_in(self, db: State) -> Bool {
  every gap in @gaps {
    if gap.settled is not none {
      reckoning.has_settled(db, gap.since_id, gap.id, gap.difference)
    }
  }
}

spec fn is_gap_at(gap: ShownStretch, count: Line, all: [Line]) -> Bool {
  gap.id == count.id and gap.difference == stretch_difference(all, count) and gap.difference != 0
}

pub fn Figures.new(period: Period, calendar: Calendar) -> Figures {
  claim result.add_up(period)
  claim are_gaps_of(result.gaps, period)
  claim result.are_split_exactly()

  stretches = period.stretches()
  spending = spending_in(period)
  (short_split, over_split) = splits_in(period)
  proof stretches_sum_as_rows(period.rows)
  Figures {
    takings: total(period, :takings),
    float_added: total(period, :float_added),
    paid_out: spending.sum(it => it.cents),
    banked: total(period, :banked),
    spending: spending.filter(it => it.cents > 0).sorted_by(it => -it.cents),
    short: stretches.sum(it => shortage(it.difference)),
    over: stretches.sum(it => surplus(it.difference)),
    short_split,
    over_split,
    explained: stretches.sum(it => max(0, shortage(it.first_difference) - shortage(it.difference))),
    gaps: gaps_in(period, calendar),
  }
}

// Splits the shortages, and then the surpluses.
fn splits_in(period: Period) -> (Split, Split) {
  claim are_splits_of(result.0, result.1, period.rows)

  var short = Split {}, over = Split {}
  for i, row in period.rows {
    // The two splits account for every row so far.
    invariant are_splits_of(short, over, period.rows[..i])

    stretch = row.stretch else continue
    if stretch.difference < 0 { short.add(stretch) } else { over.add(stretch) }
  }

  (short, over)
}

fn Split.add(edit self, stretch: Stretch) {
  if stretch.settled is some(settled) {
    @miscounted += settled.miscounted
    @written_off += stretch.beyond_miscount().abs()
  } else {
    @unexplained += stretch.difference.abs()
  }
}

fn spending_in(period: Period) -> List<Spent> {
  claim every spent in result {
    spent.cents == period.rows.sum(row => amount_if(row.line, :payout(spent.category)))
  }

  claim result.sum(it => it.cents) == period.rows.sum(row => amount_paid(row.line))

  var spending = List<Spent>()
  for i, category in Category.all {
    invariant spending.sum(it => it.cents)
      == Category.all[..i].sum(done => period.rows.sum(row => amount_if(row.line, :payout(done))))

    spending.push(Spent { category, cents: total(period, :payout(category)) })
  }

  proof categories_cover_payouts(period.rows)
  spending
}

fn gaps_in(period: Period, calendar: Calendar) -> List<ShownStretch> {
  claim are_gaps_of(result, period)
  claim result.sum(gap => max(0, -unsettled_in(gap)))
    == period.rows.sum(row => max(0, -unsettled_at(row)))
  claim result.sum(gap => max(0, unsettled_in(gap)))
    == period.rows.sum(row => max(0, unsettled_at(row)))

  var gaps = List<ShownStretch>()
  for i, row in period.rows {
    invariant every gap in gaps {
      any it in period.rows { is_gap_in(gap, it) }
    }

    invariant every it in period.rows[..i] {
      if (it.stretch?.difference else 0) != 0 {
        any gap in gaps { is_gap_in(gap, it) }
      }
    }

    invariant gaps.sum(gap => max(0, -unsettled_in(gap)))
      == period.rows[..i].sum(it => max(0, -unsettled_at(it)))
    invariant gaps.sum(gap => max(0, unsettled_in(gap)))
      == period.rows[..i].sum(it => max(0, unsettled_at(it)))

    if row.stretch is some(stretch) and stretch.difference != 0 {
      gaps.push(ShownStretch(stretch, calendar))
    }
  }

  gaps.sorted_by(it => it.difference)
}

pub fn shortage(difference: Cents) -> Cents { max(0, -difference) }
pub fn surplus(difference: Cents) -> Cents { max(0, difference) }

fn total(period: Period, kind: Kind) -> Cents {
  claim kind is :count or result == period.rows.sum(row => amount_if(row.line, kind))

  period.rows.sum(row => if row.line.kind == kind { row.line.flow().abs() } else { 0 })
}
