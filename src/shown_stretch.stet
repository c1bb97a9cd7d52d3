// Stretches as the page is given them. stretches.stet says how a stretch's types differ.
import zone { LocalTime }
import ../share/clock_face { without_seconds }
import ../share/money { Cents }
import ./calendar { Calendar }
import ./span { Span }
import ./stretches { Settled, Stretch }

// `id` is that of the count that ends the stretch. The rest is as in a Stretch.
pub data ShownStretch {
  key id: Text,
  since_id: Text,
  since: LocalTime,
  until: LocalTime,
  difference: Cents,
  first_difference: Cents,
  receipt_at: LocalTime?,
  settled: Settled?,
}

pub fn ShownStretch.new(stretch: Stretch, calendar: Calendar) -> ShownStretch {
  ShownStretch {
    id: stretch.count.id,
    since_id: stretch.since_id,
    since: calendar.local(stretch.since),
    until: calendar.local(stretch.count.at),
    difference: stretch.difference,
    first_difference: stretch.first_difference,
    receipt_at: receipt_time(stretch, calendar),
    settled: stretch.settled,
  }
}

// The time for the form to start with, which is the closing count's minute. It's none if typing
// that would miss the stretch, as it can after a recount, or in the hour that the clocks repeat.
fn receipt_time(stretch: Stretch, calendar: Calendar) -> LocalTime? {
  typed = without_seconds(calendar.local(stretch.count.at))
  if stretch.since < calendar.moment(typed) <= stretch.count.at { typed } else { none }
}

// A stretch as it was when it was asked about or settled.
pub data ShownSpan { key id: Text, since: LocalTime, until: LocalTime, difference: Cents }

pub fn ShownSpan.new(span: Span, calendar: Calendar) -> ShownSpan {
  ShownSpan {
    id: span.until_id,
    since: calendar.local(span.since),
    until: calendar.local(span.until),
    difference: span.difference,
  }
}
