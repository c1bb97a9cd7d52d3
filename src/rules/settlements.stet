// Who may settle a stretch, what can be settled, and how a settlement ends.
part of state

fn settlement_rules(before: State, after: State, edit tx: saved_state.Tx) {
  State { settlements, settlement_notes, .. } = after

  only_ended = settlements.all_changes(before.settlements, (_, old_one, new_one) => {
    original = old_one else return true
    original.stands() and new_one is some(ended) and Settlement { ..ended, ended: none } == original
  })

  kept_only_ended = tx.keeps_rule("a settlement is never erased, rewritten or revived", only_ended)
  proved require kept_only_ended

  signed = settlements.all_changes(before.settlements, (_, old_one, new_one) => {
    made = new_one else return true
    match made.ended {
      none => is_bookkeeper(tx) and made.by_id == tx.user_id and made.at == tx.now
      some(:undone(by_id, at)) =>
        old_one is not none and is_bookkeeper(tx) and by_id == tx.user_id and at == tx.now
      some(:lapsed(_)) => old_one is not none
    }
  })

  kept_signed = tx.keeps_rule("only a bookkeeper settles or undoes, in her own name", signed)
  proved require kept_signed

  with_its_note = settlements.all_changes(
    before.settlements,
    (id, old_one, _) => old_one is not none or settlement_notes.has(id),
  )
    and settlement_notes.all_changes(before.settlement_notes, (id, old_note, _) => {
      old_note is none and settlements.has(id) and not before.settlements.has(id)
    })

  kept_with_its_note = tx.keeps_rule("a note is fixed with its settlement", with_its_note)
  proved require kept_with_its_note

  in_open_months = settlements.all_changes(before.settlements, (_, _, new_one) => {
    made = new_one else return true
    made.terms.until() >= after.open_from
  })

  kept_in_open_months = tx.keeps_rule("a closed month's settlements never change", in_open_months)
  proved require kept_in_open_months

  only_lapses = settlements.all_changes(
    before.settlements,
    (_, _, new_one) => new_one?.ended is some(:lapsed(_)),
  )
  asks_nothing = after.questions.all_changes(before.questions, (_, _, _) => false)
    and after.answers.all_changes(before.answers, (_, _, _) => false)
  same_lines = after.lines.all_changes(before.lines, (_, _, _) => false)
  kept_same_lines =
    tx.keeps_rule("asking and settling move no money", same_lines or (only_lapses and asks_nothing))
  proved require kept_same_lines

  fits = settlements.all_new_values(
    before.settlements,
    it => it.terms,
    terms => could_settle(after, terms),
  )
  tx.guard_rule("a settlement is of stretches that could be settled that way", fits)

  none_outlasts = after.lines.all_changes(before.lines, (_, _, new_line) => {
    line = new_line else return true
    lapsing.settlements_around(after, line.at)
      .all(((_, made)) => lapsing.bears_out(after, made.terms))
  })

  none_lapses_idly = settlements.all_changes(before.settlements, (_, _, new_one) => {
    not (new_one is some(made)
      and made.ended is some(:lapsed(_))
      and lapsing.bears_out(after, made.terms))
  })

  tx.guard_rule(
    "a settlement lapses just when its stretches change",
    none_outlasts and none_lapses_idly,
  )
}

fn could_settle(db: State, terms: Terms) -> Bool {
  if terms.spans().any(span => span.difference == 0) or not lapsing.bears_out(db, terms) {
    return false
  }

  :miscount(first, second) = terms else return true
  calendar = Calendar(db.book else return false)
  first.until_id == second.since_id
    and (first.difference < 0) != (second.difference < 0)
    and calendar.month_of(first.until) == calendar.month_of(second.until)
}
