// Lists the rules that every change has to follow. The other files here have one subject each.
part of state

pub State is saved_state.Stored {
  keeps_members = true
  keeps_jobs = true
  staff_role = Role.bookkeeper.rank()

  // This runs after every change, and nothing is saved if a rule is broken. Each `proved require`
  // also has `stet prove` show that no mutation tries to break that rule.
  fn rules(before: State, after: State, edit tx: saved_state.Tx) {
    // A new table won't compile until it's listed here. Give it rules, and add it to
    // `nothing_left_rule`.
    State {
      names: _,
      book: _,
      lines: _,
      crews: _,
      questions: _,
      answers: _,
      settlements: _,
      settlement_notes: _,
      open_from: _,
      closings: _,
      last_written: _,
    } = after

    // The other rules protect a café's own records, so the sample can be thrown away whole.
    if throws_sample_away(before, after, tx) { return nothing_left_rule(after, edit tx) }

    opening_rule(before, after, edit tx)
    name_rules(before, after, edit tx)
    line_rules(before, after, edit tx)
    crew_rules(before, after, edit tx)
    date_rules(before, after, edit tx)
    closing_rules(before, after, edit tx)
    question_rules(before, after, edit tx)
    settlement_rules(before, after, edit tx)

    // A function passes its helpers' `proved require` lines on to its callers only if it has one of
    // its own. Without this, they'd be asked of any two states, and not of each mutation.
    proved require true
  }

  // These are also tested of every saved line, when the server starts on another build's data.
  fn invariants(before: State, after: State, edit checks: saved_state.Checks) {
    line_invariants(before, after, edit checks)
    proved require if before.is_valid() and checks.have_passed() { after.is_valid() }
  }
}

fn is_bookkeeper(tx: saved_state.Tx) -> Bool { tx.role >= Role.bookkeeper.rank() }
