// These tests break each rule in `State.rules` on purpose. The mutations never do, so nothing else
// would notice if a rule were weakened or removed.
import ./book { date }

fn a_book() -> Book {
  Book { cafe: "The Wren", currency: :pound, zone: "UTC", first_day: date("2027-01-01") }
}

fn open_state() -> State { State { book: a_book() } }

// Returns whether the rules let this person make the edit. Beth is the bookkeeper.
fn is_allowed(who: Str, before: State = open_state(), make_edit: fn(edit State)) -> Bool {
  role: Role = if who == "beth" { :bookkeeper } else { :staff }
  now = date("2027-03-10").start_of_day()
  var after = copy before, tx = saved_state.fake_tx(who, now, role.rank())
  make_edit(edit after)
  saved_state.run_rules(before, after, edit tx)
  tx.broken_rule is none
}

test "only the bookkeeper names other people" {
  expect is_allowed(each("ann", "beth"), db => db.names.put("ann", "Ann"))
  expect not is_allowed("bo", db => db.names.put("ann", "Ann"))
}

test "only the bookkeeper opens the book, once" {
  expect is_allowed("beth", State {}, db => { db.book = a_book() })
  expect not is_allowed("ann", State {}, db => { db.book = a_book() })
  expect not is_allowed("beth", db => { db.book = Book { ..a_book(), zone: "Asia/Tokyo" } })
  expect not is_allowed("beth", db => { db.book = none })
}
