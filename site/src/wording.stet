// How days, times and differences are put into words.
import locale
import time { Date, YearMonth }
import zone { LocalTime }
import ../../share/kinds { Kind }
import ../../share/money { Cents, Currency }
import ../../share/ways { Way }
import ../../src/shown_stretch { ShownStretch }

pub fn month(which: YearMonth) -> Text { locale.date(which.first_day(), :month_and_year) }

pub fn short_day(day: Date) -> Text {
  "{locale.date(day, :short_weekday)} {locale.date(day, :month_and_day)}"
}

pub fn clock(at: LocalTime) -> Text { locale.time(at.time) }

pub fn day_and_clock(at: LocalTime) -> Text { "{short_day(at.date)}, {clock(at)}" }

// Leaves out the day if it's the one that the reader is looking at.
pub fn clock_on(day: Date, at: LocalTime) -> Text {
  if at.date == day { clock(at) } else { day_and_clock(at) }
}

pub fn times(stretch: ShownStretch) -> Text { between(stretch.since, stretch.until) }

pub fn between(since: LocalTime, until: LocalTime) -> Text {
  "{day_and_clock(since)} to {clock_on(since.date, until)}"
}

pub fn title(kind: Kind) -> Str {
  if kind is :payout(category) { category.label } else { kind.label() }
}

pub fn difference(currency: Currency, cents: Cents) -> Text {
  if cents == 0 { return "balanced" }
  "{currency.format(cents.abs())} {if cents < 0 { "short" } else { "over" }}"
}

pub fn settled(way: Way, by: Str) -> Text {
  match way {
    :written_off => "Written off by {by}"
    :miscount => "Settled as a miscount by {by}"
  }
}

pub fn miscount(currency: Currency, miscounted: Cents, written_off: Cents) -> Text {
  "{currency.format(miscounted)} miscounted, and {currency.format(written_off)} written off"
}

// Says why no stretch is left to explain, given those that don't balance.
pub fn why_none(gaps: [ShownStretch]) -> Str {
  if gaps.is_empty() {
    "No count is short or over."
  } else {
    "Whatever was short or over is settled."
  }
}

// The class that colors a difference.
pub fn tone(cents: Cents) -> Literal {
  if cents < 0 { "danger" } else if cents > 0 { "warning" } else { "success" }
}
