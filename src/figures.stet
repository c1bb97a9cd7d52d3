// Adds up a period, for the live summary and for a month's statement.
import ../share/kinds { Category, Kind }
import ../share/money { Cents }
import ./calendar { Calendar }
import ./gap { Gap }
import ./stretches { Period }

pub data Spent { key category: Category, cents: Cents }

// Every sum is positive. Shortages and surpluses are kept apart, since £10 found on Monday doesn't
// explain £10 lost on Friday.
pub data Figures {
  takings: Cents,
  float_added: Cents,
  paid_out: Cents,
  banked: Cents,
  spending: List<Spent>,  // the largest first
  short: Cents,
  over: Cents,
  explained: Cents,  // how much late entries have taken off the shortages
  gaps: List<Gap>,   // the stretches that don't balance, from the largest shortage down
}

pub fn Figures.new(period: Period, calendar: Calendar) -> Figures {
  stretches = period.stretches()
  spending =
    Category.all.map(category => Spent { category, cents: total(period, :payout(category)) })
  gaps = stretches.filter(it => it.difference != 0).map(it => Gap(it, calendar))
  Figures {
    takings: total(period, :takings),
    float_added: total(period, :float_added),
    paid_out: spending.sum(it => it.cents),
    banked: total(period, :banked),
    spending: spending.filter(it => it.cents > 0).sorted_by(it => -it.cents),
    short: stretches.sum(it => shortage(it.difference)),
    over: stretches.sum(it => surplus(it.difference)),
    explained: stretches.sum(it => max(0, shortage(it.first_difference) - shortage(it.difference))),
    gaps: gaps.sorted_by(it => it.difference),
  }
}

pub fn shortage(difference: Cents) -> Cents { max(0, -difference) }
pub fn surplus(difference: Cents) -> Cents { max(0, difference) }

fn total(period: Period, kind: Kind) -> Cents {
  period.rows.sum(row => if row.line.kind == kind { row.line.flow().abs() } else { 0 })
}
