// The café's own clock. Lines are saved as moments, and are typed and shown in the book's zone,
// whatever zone a person's device is in.
import time { Date, YearMonth }
import tzdata
import zone { LocalTime, Zone }
import ./state { Book }

pub type Calendar { zone: Zone }

pub fn Calendar.new(book: Book) -> Calendar {
  Calendar { zone: tzdata.load(book.zone) else panic("the zone was checked when it was chosen") }
}

pub fn Calendar.local(self, at: Moment) -> LocalTime { @zone.to_local(at) }

pub fn Calendar.start_of(self, day: Date) -> Moment { @zone.start_of_day(day) }

pub fn Calendar.month_of(self, at: Moment) -> YearMonth { @local(at).date.year_month() }

// The first moment that's no longer in the month.
pub fn Calendar.end_of(self, month: YearMonth) -> Moment {
  // Closing a month and the rule about that both rest on this, so it has claims of its own.
  claim if 0 < month.year < 9998 { @month_of(result) > month }
  claim every earlier: Moment {
    if 0 < month.year < 9998 and earlier < result { @month_of(earlier) <= month }
  }

  @start_of(days_after(month.last_day(), 1))
}

// When the clocks change, a time that they repeat is taken the first time, and one that they skip
// moves forward.
pub fn Calendar.moment(self, local: LocalTime) -> Moment {
  match @zone.to_moment(local) {
    :unique(at) | :ambiguous(at, _) | :skipped(_, at) => at
  }
}

pub fn days_after(day: Date, count: Int) -> Date {
  day.plus_days(count) else panic("the book's days are far from the calendar's ends")
}
