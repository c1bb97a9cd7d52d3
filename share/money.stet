// Sums of money. People type an Amount, and everything that's worked out from those is in cents.

pub type Money = Decimal(2)

// The limit is far above any café's drawer, and catches a card number typed in the wrong field.
pub type Amount = Money where 0 <= it <= 1_000_000, "Enter an amount from 0 to 1,000,000."

pub type Cents = Int

pub table Currency | symbol: Str | label: Str {
  pound            | "£"         | "Pounds (£)"
  euro             | "€"         | "Euros (€)"
  dollar           | "$"         | "Dollars ($)"
}

// Writes a sum as £1,234.50 or −£8.40.
pub fn Currency.format(self, cents: Cents) -> Text {
  sign = if cents < 0 { "−" } else { "" }
  "{sign}{@symbol}{Money.units(cents.abs()).text().with_commas()}"
}

expect Currency.pound.format(123_450) == "£1,234.50"
expect Currency.euro.format(-5) == "−€0.05"
expect Currency.dollar.format(0) == "$0.00"
