// Adds up a period, for the live summary and for a month's statement.
part proofs/figures

import ../share/kinds { Category, Kind }
import ../share/money { Cents }
import ./calendar { Calendar }
import ./gap { Gap }
import ./line { Line }
import ./reckoning { amount_if, amount_paid, is_dated, stretch_difference, sum_dated }
import ./stretches { Period, Stretch }

pub data Spent { key category: Category, cents: Cents }

// What has become of a period's shortages, or of its surpluses.
pub data Split { miscounted: Cents, written_off: Cents, unexplained: Cents }

// Every sum is positive. Shortages and surpluses are kept apart, since £10 found on Monday doesn't
// explain £10 lost on Friday.
pub data Figures {
  takings: Cents,
  float_added: Cents,
  paid_out: Cents,
  banked: Cents,
  spending: List<Spent>,  // the largest first
  short: Cents,
  over: Cents,
  short_split: Split,
  over_split: Split,
  explained: Cents,  // how much late entries have taken off the shortages
  gaps: List<Gap>,   // the stretches that don't balance, settled or not, largest shortage first
}

// Each sum is what the lines that are dated in the period give.
pub spec fn Figures.are_true_to(self, all: [Line], start: Moment, end: Moment?) -> Bool {
  @takings == sum_dated(all, start, end, line => amount_if(line, :takings))
    and @float_added == sum_dated(all, start, end, line => amount_if(line, :float_added))
    and @banked == sum_dated(all, start, end, line => amount_if(line, :banked))
    and @paid_out == sum_dated(all, start, end, amount_paid)
    and @short == sum_dated(all, start, end, line => max(0, -stretch_difference(all, line)))
    and @over == sum_dated(all, start, end, line => max(0, stretch_difference(all, line)))
    and every spent in @spending {
      spent.cents == sum_dated(all, start, end, line => amount_if(line, :payout(spent.category)))
    }
}

// The stretches that are listed are those that don't balance, each with its own difference.
pub spec fn Figures.list_the_gaps(self, all: [Line], start: Moment, end: Moment?) -> Bool {
  (every gap in @gaps {
    any count in all { is_dated(count, start, end) and is_gap_at(gap, count, all) }
  })
    and every count in all {
      if is_dated(count, start, end) and stretch_difference(all, count) != 0 {
        any gap in @gaps { is_gap_at(gap, count, all) }
      }
    }
}

spec fn is_gap_at(gap: Gap, count: Line, all: [Line]) -> Bool {
  gap.id == count.id and gap.difference == stretch_difference(all, count) and gap.difference != 0
}

pub fn Figures.new(period: Period, calendar: Calendar) -> Figures {
  claim result.add_up(period)
  claim are_gaps_of(result.gaps, period)

  stretches = period.stretches()
  spending = spending_in(period)
  proof stretches_sum_as_rows(period.rows)
  Figures {
    takings: total(period, :takings),
    float_added: total(period, :float_added),
    paid_out: spending.sum(it => it.cents),
    banked: total(period, :banked),
    spending: spending.filter(it => it.cents > 0).sorted_by(it => -it.cents),
    short: stretches.sum(it => shortage(it.difference)),
    over: stretches.sum(it => surplus(it.difference)),
    short_split: split(stretches, shortage),
    over_split: split(stretches, surplus),
    explained: stretches.sum(it => max(0, shortage(it.first_difference) - shortage(it.difference))),
    gaps: gaps_in(period, calendar),
  }
}

// `side` gives the part of a difference that's being split.
fn split(stretches: [Stretch], side: fn(Cents) -> Cents) -> Split {
  Split {
    miscounted: stretches.sum(it => side(it.difference) - side(it.beyond_miscount())),
    written_off: stretches.sum(it => if it.settled is none {
      0
    } else {
      side(it.beyond_miscount())
    }),
    unexplained: stretches.sum(it => if it.settled is none { side(it.difference) } else { 0 }),
  }
}

fn spending_in(period: Period) -> List<Spent> {
  claim every spent in result {
    spent.cents == period.rows.sum(row => amount_if(row.line, :payout(spent.category)))
  }

  claim result.sum(it => it.cents) == period.rows.sum(row => amount_paid(row.line))

  var spending = List<Spent>()
  for i, category in Category.all {
    invariant spending.sum(it => it.cents)
      == Category.all[..i].sum(done => period.rows.sum(row => amount_if(row.line, :payout(done))))

    spending.push(Spent { category, cents: total(period, :payout(category)) })
  }

  proof categories_cover_payouts(period.rows)
  spending
}

fn gaps_in(period: Period, calendar: Calendar) -> List<Gap> {
  claim are_gaps_of(result, period)

  var gaps = List<Gap>()
  for i, row in period.rows {
    invariant every gap in gaps {
      any it in period.rows { is_gap_in(gap, it) }
    }

    invariant every it in period.rows[..i] {
      if (it.stretch?.difference else 0) != 0 {
        any gap in gaps { is_gap_in(gap, it) }
      }
    }

    if row.stretch is some(stretch) and stretch.difference != 0 {
      gaps.push(Gap(stretch, calendar))
    }
  }

  gaps.sorted_by(it => it.difference)
}

pub fn shortage(difference: Cents) -> Cents { max(0, -difference) }
pub fn surplus(difference: Cents) -> Cents { max(0, difference) }

fn total(period: Period, kind: Kind) -> Cents {
  claim kind is :count or result == period.rows.sum(row => amount_if(row.line, kind))

  period.rows.sum(row => if row.line.kind == kind { row.line.flow().abs() } else { 0 })
}
