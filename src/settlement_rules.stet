// The rules that every change has to follow about settlements.
part of state

fn settlement_rules(before: State, after: State, edit tx: saved_state.Tx) {
  State { settlements, settlement_notes, .. } = after

  only_ended = settlements.all_changes(before.settlements, (_, old_one, new_one) => {
    original = old_one else return true
    original.stands() and new_one is some(ended) and Settlement { ..ended, ended: none } == original
  })

  kept_only_ended = tx.keeps_rule("a settlement is never erased, rewritten or revived", only_ended)
  proved require kept_only_ended

  signed = settlements.all_changes(before.settlements, (_, old_one, new_one) => {
    made = new_one else return true
    match made.ended {
      none => is_bookkeeper(tx) and made.by_id == tx.user_id and made.at == tx.now
      some(:undone(by_id, at)) =>
        old_one is not none and is_bookkeeper(tx) and by_id == tx.user_id and at == tx.now
      some(:lapsed(_)) => old_one is not none
    }
  })

  kept_signed = tx.keeps_rule("only a bookkeeper settles or undoes, in her own name", signed)
  proved require kept_signed

  with_its_note = settlements.all_changes(
    before.settlements,
    (id, old_one, _) => old_one is not none or settlement_notes.has(id),
  )
    and settlement_notes.all_changes(before.settlement_notes, (id, old_note, _) => {
      old_note is none and settlements.has(id) and not before.settlements.has(id)
    })

  kept_with_its_note = tx.keeps_rule("a note is fixed with its settlement", with_its_note)
  proved require kept_with_its_note

  in_open_months = settlements.all_changes(before.settlements, (_, _, new_one) => {
    made = new_one else return true
    made.terms.until() >= after.open_from
  })

  kept_in_open_months = tx.keeps_rule("a closed month's settlements never change", in_open_months)
  proved require kept_in_open_months

  only_lapses = settlements.all_changes(
    before.settlements,
    (_, _, new_one) => new_one?.ended is some(:lapsed(_)),
  )
  asks_nothing = after.questions.all_changes(before.questions, (_, _, _) => false)
    and after.answers.all_changes(before.answers, (_, _, _) => false)
  same_lines = after.lines.all_changes(before.lines, (_, _, _) => false)
  kept_same_lines =
    tx.keeps_rule("asking and settling move no money", same_lines or (only_lapses and asks_nothing))
  proved require kept_same_lines

  fits = settlements.all_new_values(
    before.settlements,
    it => it.terms,
    terms => after.could_settle(terms),
  )
  tx.guard_rule("a settlement is of stretches that could be settled that way", fits)

  none_outlasts = after.lines.all_changes(before.lines, (_, _, new_line) => {
    line = new_line else return true
    after.settlements_around(line.at).all(((_, made)) => after.bears_out(made.terms))
  })

  none_lapses_idly = settlements.all_changes(before.settlements, (_, _, new_one) => {
    not (new_one is some(made) and made.ended is some(:lapsed(_)) and after.bears_out(made.terms))
  })

  tx.guard_rule(
    "a settlement lapses just when its stretches change",
    none_outlasts and none_lapses_idly,
  )
}

fn State.could_settle(self, terms: Terms) -> Bool {
  if terms.spans().any(span => span.difference == 0) or not @bears_out(terms) { return false }
  :miscount(first, second) = terms else return true
  calendar = Calendar(@book else return false)
  first.until_id == second.since_id
    and (first.difference < 0) != (second.difference < 0)
    and calendar.month_of(first.until) == calendar.month_of(second.until)
}

// The standing settlements that a line dated `at` could affect. They never overlap, so there are at
// most two, on either side of a count.
pub fn State.settlements_around(self, at: Moment) -> List<(Text, Settlement)> {
  claim every found in result {
    @settlements.row(found.0) == found.1 and found.1.stands() and found.1.terms.until() >= at
  }

  next = @settlements.all_by(it => it.standing).from(at).limit(2).to_list()
  prove every found in next { @settlements.row(found.0) == found.1 }
  prove every found in next { found.1.stands() and found.1.terms.until() >= at }
  next.filter(((_, made)) => made.terms.since() <= at)
}

pub fn State.bears_out(self, terms: Terms) -> Bool { terms.spans().all(span => @has_stretch(span)) }

// Whether the same two counts still stand, with none between them, and the same difference.
fn State.has_stretch(self, span: Span) -> Bool {
  lines = @lines.all_by(it => it.order).from((span.since, 1)).through((span.until, 1)).values()
  [start, end] = lines.filter(it => it.is_standing_count()) else return false
  expected = start.amount.units + lines.sum(it => it.flow())
  (start.id, end.id, end.amount.units - expected) == (span.since_id, span.until_id, span.difference)
}

// Whether a settlement that stands is of the stretch between these counts, at this difference.
pub spec fn State.has_settled(self, since_id: Str, until_id: Str, difference: Int) -> Bool {
  any id: Text {
    @settlements.row(id) is some(made) and made.stands() and any span in made.terms.spans() {
      span.since_id == since_id and span.until_id == until_id and span.difference == difference
    }
  }
}
