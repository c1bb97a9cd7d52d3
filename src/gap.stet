// A stretch's surplus or shortage, as the page is given it.
import zone { LocalTime }
import ../share/money { Cents }
import ./calendar { Calendar }
import ./stretches { Stretch }

// `id` is that of the count that ends the stretch. The differences are as in a Stretch.
pub data Gap {
  key id: Text,
  since: LocalTime,
  until: LocalTime,
  difference: Cents,
  first_difference: Cents,
}

pub fn Gap.new(stretch: Stretch, calendar: Calendar) -> Gap {
  Gap {
    id: stretch.count.id,
    since: calendar.local(stretch.since),
    until: calendar.local(stretch.count.at),
    difference: stretch.difference,
    first_difference: stretch.first_difference,
  }
}
