import ./support/dates { date, local }

fn london() -> Calendar {
  Calendar(Book {
    cafe: "Wren",
    currency: :pound,
    zone: "Europe/London",
    first_day: date("2027-01-01"),
  })
}

test "a time that the clocks skip moves forward, and one that they repeat is taken first" {
  expect london().local(london().moment(local("03-28 01:30"))) == local("03-28 02:30")
  expect london().moment(local("10-31 01:30")) == date("2027-10-31").start_of_day() + 30m
}

test "a summer month ends at the café's midnight" {
  june = YearMonth { year: 2027, month: 6 }
  end = london().end_of(june)
  expect end == date("2027-06-30").start_of_day() + 23h
  expect london().month_of(end - 1ms) == june and london().month_of(end) != june
}
