// Who may ask and answer a question, and when.
part of state

fn question_rules(before: State, after: State, edit tx: saved_state.Tx) {
  State { questions, answers, .. } = after

  never_edited = questions.all_old_rows(before.questions, _ => false)
    and answers.all_old_rows(before.answers, _ => false)
  kept_never_edited =
    tx.keeps_rule("a question or an answer is never edited or erased", never_edited)
  proved require kept_never_edited

  may_ask = questions.all_changes(before.questions, (_, _, new_question) => {
    question = new_question else return true
    is_bookkeeper(tx) and tx.members.get(question.owner)?.disabled == false
  })

  kept_may_ask = tx.keeps_rule("only a bookkeeper asks, and only someone who works here", may_ask)
  proved require kept_may_ask

  own_answers = answers.all_changes(before.answers, (key, _, answer) => {
    answer?.owner == tx.user_id and before.questions.get(key)?.owner == tx.user_id
  })

  kept_own_answers = tx.keeps_rule("nobody answers for someone else", own_answers)
  proved require kept_own_answers

  in_open_months = questions.all_changes(before.questions, (key, _, _) => key.0 >= after.open_from)
    and answers.all_changes(before.answers, (key, _, _) => key.0 >= after.open_from)
  kept_in_open_months = tx.keeps_rule("a closed month's questions never change", in_open_months)
  proved require kept_in_open_months
}
