// The ways of settling a stretch, and the sums of a miscount.
import ./money { Cents }

pub table Way | label: Str {
  written_off | "Written off"
  miscount    | "Miscount"
}

// These take the differences of two stretches.
pub fn are_opposite(first: Cents, second: Cents) -> Bool {
  first < 0 < second or second < 0 < first
}

// The miscount in each of them. The rest of the larger is written off.
pub fn miscounted(first: Cents, second: Cents) -> Cents { min(first.abs(), second.abs()) }
