// Days and times. A scene begins on Monday 2027-03-01, just after 09:00 UTC.
import time { Date, YearMonth }
import zone { LocalTime }
import server/scenarios { wait }

pub const february = YearMonth { year: 2027, month: 2 }
pub const march = YearMonth { year: 2027, month: 3 }

pub fn date(text: Str) -> Date { Date.parse(text) else panic("that isn't a date") }

// Reads a day and a time in 2027, such as "02-23 15:10".
pub fn local(when: Str) -> LocalTime {
  LocalTime.read("2027-{when.replace(" ", "T")}:00") else panic("that isn't a time")
}

// Waits until some seconds into a minute of the day that the scene began on.
pub fn wait_until(clock: Str, and_then: Duration = 0s) {
  wait(
    (time.parse("2027-03-01T{clock}:00Z") else panic("that isn't a time")) + and_then - Clock.now()
  )
}
