// Closing a month. What that shuts out is with the rules of lines, questions and settlements.
part of state

fn closing_rules(before: State, after: State, edit tx: saved_state.Tx) {
  State { open_from, closings, .. } = after

  same_closings = closings.all_changes(before.closings, (_, _, _) => false)
  closes_nothing = open_from == before.open_from and same_closings
  may_close = closes_nothing or (is_bookkeeper(tx) and open_from <= tx.now)
  kept_may_close = tx.keeps_rule("only the bookkeeper closes a month, once it ends", may_close)
  proved require kept_may_close

  stays_closed = (before.book is none or open_from >= before.open_from)
    and closings.all_old_rows(before.closings, _ => false)
  kept_stays_closed = tx.keeps_rule("a closed month is never reopened", stays_closed)
  proved require kept_stays_closed

  by_whole_months = match (before.book, after.book) {
    (none, some(book)) => same_closings and open_from == Calendar(book).start_of(book.first_day)
    (some(book), _) => closes_nothing or closes_oldest_month(before, after, Calendar(book), tx)
    (none, none) => closes_nothing
  }

  kept_by_whole_months =
    tx.keeps_rule("months are closed whole, in order, and on record", by_whole_months)
  proved require kept_by_whole_months
}

fn closes_oldest_month(
  before: State,
  after: State,
  calendar: Calendar,
  tx: saved_state.Tx,
) -> Bool {
  month = calendar.month_of(before.open_from)
  after.open_from == calendar.end_of(month)
    and after.closings.get(month.first_day()) == Closing { by_id: tx.user_id, at: tx.now }
    and after.closings.all_changes(before.closings, (day, _, _) => day == month.first_day())
}
