// The live summary: what should be in the drawer, what's unexplained, and where the money went.
import locale
import ../../share/money { Currency }
import ../../src/figures { Figures }
import ../../src/shown_stretch { ShownStretch }
import ../../src/summary { Drawer, Summary }
import ./entry_dialog
import ./stretch_views { Stamp, StretchLink }
import ./wording

const gaps_shown_at_first = 4

pub view DrawerCard(summary: Summary, currency: Currency) {
  live unexplained = summary.figures.short_split.unexplained

  <div class="card drawer">
    <h2>"Should be in the drawer"</h2>
    if summary.drawer is some(drawer) {
      <p class="figure" id="held">{currency.format(drawer.held)}</p>
      <p>{last_count(drawer, currency)}</p>
    } else {
      <p>"Nobody knows yet. Count the drawer to begin."</p>
    }
    // On a phone, the rest of the summary is below the ledger.
    if @unexplained > 0 {
      <a href="#unexplained">"{currency.format(@unexplained)} is still unexplained"</a>
    }
  </div>
}

fn last_count(drawer: Drawer, currency: Currency) -> Text {
  when = wording.day_and_clock(drawer.counted_at)
  "{drawer.counted_by} counted {currency.format(drawer.counted)} on {when}."
}

pub view UnexplainedCard(summary: Summary, currency: Currency) {
  var shows_all = false
  live figures = summary.figures
  live gaps = @figures.gaps.filter(it => it.settled is none)
  live short = @figures.short_split.unexplained
  live over = @figures.over_split.unexplained

  <div class="card" id="unexplained">
    <header>
      <h2>"Still unexplained"</h2>
      <small>"since {locale.date(summary.since, :month_and_day)}"</small>
    </header>
    if @gaps.is_empty() {
      <p class="success">"Nothing. {wording.why_none(@figures.gaps)}"</p>
    } else {
      <p class="totals">
        <span class="figure" class.danger={@short > 0}>{currency.format(@short)}</span>
        " short"
        if @over > 0 { ", and {currency.format(@over)} over" }
      </p>
    }
    if @figures.explained > 0 {
      <p class="explained">"Late entries have explained {currency.format(@figures.explained)}."</p>
    }
    <ul class="gaps">
      for i, gap in @gaps if @shows_all or i < gaps_shown_at_first {
        <GapRow gap={gap} currency={currency}/>
      }
    </ul>
    if @gaps.size > gaps_shown_at_first {
      <button class="link" on.click={@shows_all = not @shows_all}>
        if @shows_all { "Show fewer" } else { "Show all {@gaps.size}" }
      </button>
    }
  </div>
}

view GapRow(gap: ShownStretch, currency: Currency) {
  <li>
    <StretchLink stretch={gap}/>
    if gap.difference < 0 and gap.receipt_at is some(when) {
      <button
        class="small"
        aria-label="Add a receipt for {wording.times(gap)}"
        on.click={entry_dialog.begin(:payout, when: when)}
      >
        "Add a receipt"
      </button>
    }
    <Stamp stretch={gap} currency={currency}/>
  </li>
}

pub view SpendingCard(figures: Figures, currency: Currency, period: Str) {
  live largest = figures.spending.first()?.cents else 1

  <div class="card">
    <header>
      <h2>"Spending by kind"</h2>
      <small>{period}</small>
    </header>
    if figures.spending.is_empty() {
      <p class="muted">"Nothing has been paid out."</p>
    } else {
      <dl class="spending">
        for spent in figures.spending {
          <div>
            <dt>{spent.category.label}</dt>
            <dd>{currency.format(spent.cents)}</dd>
            <dd class="bar" aria-hidden="true" style.width="{spent.cents * 100 / @largest}%"></dd>
          </div>
        }
        <div class="total"><dt>"Paid out"</dt><dd>{currency.format(figures.paid_out)}</dd></div>
      </dl>
    }
  </div>
}
