// How a stretch is drawn, wherever it appears.
import zone { LocalTime }
import ../../share/money { Currency }
import ../../src/shown_stretch { ShownSpan, ShownStretch }
import ./wording

// A stretch's difference, after what it was before any late entries. It's drawn afresh, and so
// stamped again, whenever it changes.
pub view Stamp(stretch: ShownStretch, currency: Currency) {
  <span class="stamps">
    if stretch.first_difference != stretch.difference {
      <s class="was">"was {wording.difference(currency, stretch.first_difference)}"</s>
    }
    <b
      class="stamp {if stretch.settled is none { wording.tone(stretch.difference) } else { "muted" }}"
      key={stretch.difference}
    >
      {wording.difference(currency, stretch.difference)}
    </b>
  </span>
}

pub view StretchLink(stretch: ShownStretch) {
  <TimesLink count_id={stretch.id} since={stretch.since} until={stretch.until}/>
}

// A stretch's times and amount, as they were when it was asked about or settled.
pub view SpanLine(span: ShownSpan, currency: Currency) {
  <p class="span-line">
    <TimesLink count_id={span.id} since={span.since} until={span.until}/>
    " · "
    <b class={wording.tone(span.difference)}>{wording.difference(currency, span.difference)}</b>
  </p>
}

// Leads to the count that ends a stretch.
view TimesLink(count_id: Str, since: LocalTime, until: LocalTime) {
  <a class="times" href="/?to={until.date}#line-{count_id}">{wording.between(since, until)}</a>
}
