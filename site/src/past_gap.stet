// A stretch's times and amount, as they were when it was asked about or settled.
import ../../share/money { Currency }
import ../../src/shown_stretch { ShownSpan }
import ./wording

pub view PastGapLine(gap: ShownSpan, currency: Currency) {
  <p class="past-gap">
    <a href="/?to={gap.until.date}#line-{gap.id}">{wording.between(gap.since, gap.until)}</a>
    " · "
    <b class={wording.tone(gap.difference)}>{wording.difference(currency, gap.difference)}</b>
  </p>
}
