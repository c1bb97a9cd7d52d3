// Who may write, correct and strike out a line, when it may be dated, and a count's ticks.
part of state

fn line_rules(before: State, after: State, edit tx: saved_state.Tx) {
  State { lines, .. } = after

  is_sample = loads_sample(before, after)
  in_own_name = lines.all_new_values(before.lines, line => line.author_id, id => id == tx.user_id)
  kept_in_own_name = tx.keeps_rule("nobody writes in someone else's name", in_own_name or is_sample)
  proved require kept_in_own_name

  only_own_lines = lines.all_changes(before.lines, (_, old_line, new_line) => {
    original = old_line else return true
    original.author_id == tx.user_id or new_line?.struck?.is_replaced == false
  })

  kept_only_own_lines = tx.keeps_rule("nobody corrects someone else's line", only_own_lines)
  proved require kept_only_own_lines

  only_leavers = lines.all_old_rows(before.lines, line => {
    line.author_id == tx.user_id
      or (is_bookkeeper(tx) and tx.members.get(line.author_id)?.disabled == true)
  })

  kept_only_leavers =
    tx.keeps_rule("only a bookkeeper strikes out another's line, once they've left", only_leavers)
  proved require kept_only_leavers

  signed = lines.all_changes(before.lines, (_, _, new_line) => {
    line = new_line else return true
    strike = line.struck else return true
    if line.author_id == tx.user_id or is_sample { return strike.bookkeeper_id is none }
    strike.bookkeeper_id == tx.user_id and not strike.reason.is_blank()
  })

  kept_signed = tx.keeps_rule("striking out another's line records who did it, and why", signed)
  proved require kept_signed

  only_struck = lines.all_changes(before.lines, (_, old_line, new_line) => {
    original = old_line else return true
    original.stands() and new_line is some(line) and Line { ..line, struck: none } == original
  })

  kept_only_struck = tx.keeps_rule("a line is never erased or rewritten", only_struck)
  proved require kept_only_struck

  replaces_its_original = lines.all_new_values(
    before.lines,
    line => line.corrects,
    corrects => {
      id = corrects else return true
      before.lines.get(id)?.stands() == true and lines.get(id)?.struck?.is_replaced == true
    },
  )

  kept_replaces_its_original =
    tx.keeps_rule("a correction strikes out its original", replaces_its_original or is_sample)
  proved require kept_replaces_its_original
}

fn crew_rules(before: State, after: State, edit tx: saved_state.Tx) {
  State { lines, crews, .. } = after

  // This also keeps a closed month's crews as they are, since no line can be added there.
  with_its_count = crews.all_changes(before.crews, (id, old_crew, _) => {
    old_crew is none and lines.has(id) and not before.lines.has(id)
  })

  kept_with_its_count = tx.keeps_rule("who was on duty is fixed with its count", with_its_count)
  proved require kept_with_its_count

  // Its owner can read it, so it mustn't be saved under anyone else.
  with_its_counter = crews.all_changes(before.crews, (id, _, new_crew) => {
    crew = new_crew else return true
    lines.get(id) is some(line) and line.kind is :count and line.author_id == crew.owner
  })

  kept_with_its_counter =
    tx.keeps_rule("who was on duty is saved under whoever counted", with_its_counter)
  proved require kept_with_its_counter
}

fn date_rules(before: State, after: State, edit tx: saved_state.Tx) {
  State { book, lines, open_from, .. } = after

  not_in_future = lines.all_new_values(before.lines, line => line.at, at => at <= tx.now)
  kept_not_in_future = tx.keeps_rule("nothing is dated in the future", not_in_future)
  proved require kept_not_in_future

  only_open_months = lines.all_old_rows(before.lines, line => line.at >= before.open_from)
    and lines.all_new_values(before.lines, line => line.at, at => at >= before.open_from)
  kept_only_open_months = tx.keeps_rule("a closed month never changes", only_open_months)
  proved require kept_only_open_months

  // This matters to a change that opens the book, or that closes a month.
  in_the_book =
    lines.all_new_values(before.lines, line => line.at, at => book is not none and at >= open_from)
  kept_in_the_book = tx.keeps_rule("a new line is dated in the open book", in_the_book)
  proved require kept_in_the_book
}

fn line_invariants(before: State, after: State, edit checks: saved_state.Checks) {
  State { lines, .. } = after

  own_ids = lines.all_changes(before.lines, (id, old_line, new_line) => {
    line = new_line else return true
    line.id == id or line.id == old_line?.id
  })

  kept_own_ids = checks.keeps_rule("a line is saved under its own id", own_ids)
  proved require kept_own_ids

  one_count = lines.all_changes(before.lines, (id, _, new_line) => {
    line = new_line else return true
    not line.is_standing_count() or after.is_only_count(id, line.at)
  })

  kept_one_count = checks.keeps_rule("no two counts stand at one moment", one_count)
  proved require kept_one_count

  // This repeats those rules for a start, where `before` is empty, in a form that a proof can
  // follow.
  all_valid = before.lines.size() > 0 or after.has_valid_lines()
  checks.guard_rule(
    "the saved lines have their own ids, and no two counts share a moment",
    all_valid,
  )
}
