// The arithmetic of the drawer. Nothing here is saved: every figure is worked out afresh from the
// lines, which each function takes in the book's order.
import ../share/money { Cents }
import ./line { Line }

// `held` is what should be in the drawer after a line. `difference` is what a count found beyond
// that, so it's negative for a shortage, and 0 for any other line. The sums start from zero, so
// they mean nothing until there's a count, and stretches.stet passes on none from before that.
pub data Tally { held: Cents, difference: Cents }

// Returns a Tally for each line.
pub fn tally(lines: [Line]) -> List<Tally> {
  claim result.size == lines.size
  claim every i in 0..lines.size { result[i].held == should_hold(lines[..i + 1]) }
  claim every i, line in lines { result[i].difference == difference_at(lines[..i], line) }

  // Every cent in the drawer either came by a line or was found by a count.
  claim should_hold(lines) == lines.sum(line => line.flow()) + result.sum(it => it.difference)

  var tallies = List<Tally>(), held = 0
  for line in lines {
    difference = if line.is_standing_count() { line.amount.units - held } else { 0 }
    held += line.flow() + difference
    tallies.push(Tally { held, difference })
  }

  tallies
}

// A count is believed, whatever came before it. Any other line moves the sum on.
pub spec fn should_hold(lines: [Line]) -> Int {
  last = lines.last() else return 0
  if last.is_standing_count() { return last.amount.units }
  should_hold(lines[..lines.size - 1]) + last.flow()
}

pub spec fn difference_at(earlier: [Line], line: Line) -> Int {
  if line.is_standing_count() { line.amount.units - should_hold(earlier) } else { 0 }
}

// Whatever is added, corrected or struck out before a count, the drawer should hold the same after
// it. This is also why a screen can begin its sums at any count.
pub proof fn a_count_rules_off_the_past(past: [Line], other_past: [Line], since: [Line]) {
  require since.any(line => line.is_standing_count())
  claim should_hold(past + since) == should_hold(other_past + since)

  rest = since[..since.size - 1]
  if not since[since.size - 1].is_standing_count() {
    a_count_rules_off_the_past(past, other_past, rest)
  }
}

// A late entry changes the next count's difference by its own amount, and no later count's.
pub proof fn a_late_entry_moves_one_stretch(
  past: [Line],
  late: Line,
  between: [Line],
  count: Line,
) {
  require not late.is_standing_count() and count.is_standing_count()

  spec is_next_count = not between.any(line => line.is_standing_count())
  claim difference_at(past + [late] + between, count)
    == difference_at(past + between, count) - (if is_next_count { late.flow() } else { 0 })

  if not is_next_count {
    a_count_rules_off_the_past(past + [late], past, between)
  } else if not between.is_empty() {
    a_late_entry_moves_one_stretch(past, late, between[..between.size - 1], count)
  }
}
