// The steps from a period's rows to what the whole book gives.
part of figures

pub spec fn Figures.add_up(self, period: Period) -> Bool {
  @takings == period.rows.sum(row => amount_if(row.line, :takings))
    and @float_added == period.rows.sum(row => amount_if(row.line, :float_added))
    and @banked == period.rows.sum(row => amount_if(row.line, :banked))
    and @paid_out == period.rows.sum(row => amount_paid(row.line))
    and @short == period.rows.sum(row => max(0, -(row.stretch?.difference else 0)))
    and @over == period.rows.sum(row => max(0, row.stretch?.difference else 0))
    and every spent in @spending {
      spent.cents == period.rows.sum(row => amount_if(row.line, :payout(spent.category)))
    }
}

pub spec fn are_gaps_of(gaps: [ShownStretch], period: Period) -> Bool {
  (every gap in gaps {
    any row in period.rows { is_gap_in(gap, row) }
  })
    and every row in period.rows {
      if (row.stretch?.difference else 0) != 0 {
        any gap in gaps { is_gap_in(gap, row) }
      }
    }
}

spec fn is_gap_in(gap: ShownStretch, row: stretches.Row) -> Bool {
  row.stretch is some(stretch)
    and gap.id == stretch.count.id
    and gap.difference == stretch.difference
    and gap.difference != 0
    and gap.since_id == stretch.since_id
    and gap.settled == stretch.settled
}

proof fn categories_cover_payouts(rows: [stretches.Row]) {
  claim Category.all.sum(category => rows.sum(row => amount_if(row.line, :payout(category))))
    == rows.sum(row => amount_paid(row.line))

  if rows.size > 0 { categories_cover_payouts(rows[..rows.size - 1]) }
}

proof fn stretches_sum_as_rows(rows: [stretches.Row]) {
  claim rows.filter_map(row => copy row.stretch).sum(it => max(0, -it.difference))
    == rows.sum(row => max(0, -(row.stretch?.difference else 0)))
  claim rows.filter_map(row => copy row.stretch).sum(it => max(0, it.difference))
    == rows.sum(row => max(0, row.stretch?.difference else 0))

  if rows.size > 0 { stretches_sum_as_rows(rows[..rows.size - 1]) }
}

spec fn are_splits_of(short: Split, over: Split, rows: [stretches.Row]) -> Bool {
  short.makes(rows.sum(row => max(0, -(row.stretch?.difference else 0))))
    and over.makes(rows.sum(row => max(0, row.stretch?.difference else 0)))
    and short.unexplained == rows.sum(row => max(0, -unsettled_at(row)))
    and over.unexplained == rows.sum(row => max(0, unsettled_at(row)))
}

spec fn unsettled_at(row: stretches.Row) -> Int {
  if row.stretch is some(stretch) and stretch.settled is none { stretch.difference } else { 0 }
}

pub proof fn are_true(figures: Figures, period: Period, all: [Line], start: Moment, end: Moment?) {
  require reckoning.is_book(all), period.is_true_to(all, start, end), figures.add_up(period)
  require are_gaps_of(figures.gaps, period)
  claim figures.are_true_to(all, start, end)
  claim figures.list_the_gaps(all, start, end)

  period.sums_as(all, start, end, line => amount_if(line, :takings))
  period.sums_as(all, start, end, line => amount_if(line, :float_added))
  period.sums_as(all, start, end, line => amount_if(line, :banked))
  period.sums_as(all, start, end, amount_paid)
  prove every spent in figures.spending {
    spent.cents == sum_dated(all, start, end, line => amount_if(line, :payout(spent.category)))
  } by {
    period.sums_as(all, start, end, line => amount_if(line, :payout(spent.category)))
  }

  prove every row in period.rows {
    (row.stretch?.difference else 0) == stretch_difference(all, row.line)
  }

  period.sums_as(all, start, end, line => max(0, -stretch_difference(all, line)))
  period.sums_as(all, start, end, line => max(0, stretch_difference(all, line)))
}

// The figures account for all that a period's lines and stretches did to the drawer.
pub proof fn balance(figures: Figures, period: Period) {
  require figures.add_up(period)
  claim period.rows.sum(row => row.line.flow() + (row.stretch?.difference else 0))
    == figures.takings
      + figures.float_added
      - figures.paid_out
      - figures.banked
      - figures.short
      + figures.over
}
