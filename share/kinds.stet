// The kinds of line, and what a payout can be for.
import ./money { Amount, Cents }

pub table Category | label: Str {
  milk             | "Milk and dairy"
  bakery           | "Bread and cakes"
  produce          | "Fruit and groceries"
  cleaning         | "Cleaning and windows"
  supplies         | "Cups and supplies"
  repairs          | "Repairs"
  refunds          | "Customer refunds"
  other            | "Other"
}

pub type Kind = takings | payout(Category) | banked | float_added | count

pub table Kind.label(self) -> Str {
  :takings     => "Takings"
  :payout(_)   => "Payout"
  :banked      => "Banked"
  :float_added => "Float added"
  :count       => "Count"
}

// What a line of this kind puts into the drawer, which is negative if it takes money out.
pub fn flow_of(kind: Kind, amount: Amount) -> Cents {
  match kind {
    :takings | :float_added => amount.units
    :payout(_) | :banked => -amount.units
    :count => 0
  }
}

pub type Note = Text where it.char_count() <= 200, "Keep this to 200 characters."
