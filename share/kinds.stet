// The kinds of line, and what a payout can be for.

pub table Category | label: Str {
  milk             | "Milk and dairy"
  bakery           | "Bread and cakes"
  produce          | "Fruit and groceries"
  cleaning         | "Cleaning and windows"
  supplies         | "Cups and supplies"
  repairs          | "Repairs"
  refunds          | "Customer refunds"
  other            | "Other"
}

pub type Kind = takings | payout(Category) | banked | float_added | count

pub table Kind.label(self) -> Str {
  :takings     => "Takings"
  :payout(_)   => "Payout"
  :banked      => "Banked"
  :float_added => "Float added"
  :count       => "Count"
}

pub type Note = Text where it.char_count() <= 200, "Keep this to 200 characters."
