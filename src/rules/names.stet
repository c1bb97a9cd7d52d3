// Who may give a name, and that each is one person's for good.
part of state

fn name_rules(before: State, after: State, edit tx: saved_state.Tx) {
  State { names, .. } = after

  only_own_name = names.all_changes(before.names, (id, _, _) => id == tx.user_id)
  tx.guard_rule("only the bookkeeper names other people", only_own_name or is_bookkeeper(tx))

  // Lines, crews and closings have only ids, so a new name would rewrite them all.
  names_stay = before.book is none or names.all_old_rows(before.names, _ => false)
  kept_names_stay = tx.keeps_rule("a name never changes once the book is open", names_stay)
  proved require kept_names_stay

  // The screens show only a name, so a second Ann could write lines that read as the first's.
  names_differ = loads_sample(before, after)
    or names.all_changes(before.names, (id, _, new_name) => {
      name = new_name else return true
      account.people_called(after, name, tx).all(other => other == id)
    })

  tx.guard_rule(
    "no two people have one name",
    names_differ,
    message: "Someone here already has that name. Add an initial or a surname.",
  )
}
