// These tests break each rule in `State.rules` on purpose. The mutations never do, so nothing else
// would notice if a rule were weakened or removed.
import ./book { date }
import ./line { Strike }

fn a_book() -> Book {
  Book { cafe: "The Wren", currency: :pound, zone: "UTC", first_day: date("2027-01-01") }
}

fn line_by(author_id: Str, day: Str) -> Line {
  at = date(day).start_of_day()
  Line { id: day, kind: :takings, amount: 20, note: "", at, author_id, written_at: at }
}

fn put(edit db: State, line: Line) { db.lines.put(line.id, line) }

// January is closed, and it's March 10. Ann has a line in January and one in February.
fn open_state() -> State {
  var db = State { book: a_book(), open_from: date("2027-02-01").start_of_day() }
  for day in ["2027-01-31", "2027-02-01"] { put(edit db, line_by("ann", day)) }
  db
}

// Returns whether the rules let this person make the edit. Beth is the bookkeeper.
fn is_allowed(who: Str, before: State = open_state(), make_edit: fn(edit State)) -> Bool {
  role: Role = if who == "beth" { :bookkeeper } else { :staff }
  now = date("2027-03-10").start_of_day()
  var after = copy before, tx = saved_state.fake_tx(who, now, role.rank())
  make_edit(edit after)
  saved_state.run_rules(before, after, edit tx)
  tx.broken_rule is none
}

test "only the bookkeeper names other people" {
  expect is_allowed(each("ann", "beth"), db => db.names.put("ann", "Ann"))
  expect not is_allowed("bo", db => db.names.put("ann", "Ann"))
}

test "only the bookkeeper opens the book, once" {
  expect is_allowed("beth", State {}, db => { db.book = a_book() })
  expect not is_allowed("ann", State {}, db => { db.book = a_book() })
  expect not is_allowed("beth", db => { db.book = Book { ..a_book(), zone: "Asia/Tokyo" } })
  expect not is_allowed("beth", db => { db.book = none })
}

test "nobody writes in someone else's name" {
  expect is_allowed("ann", db => put(edit db, line_by("ann", "2027-03-01")))
  expect not is_allowed(each("bo", "beth"), db => put(edit db, line_by("ann", "2027-03-01")))
}

test "nothing is dated in the future" {
  expect is_allowed("ann", db => put(edit db, line_by("ann", "2027-03-10")))
  expect not is_allowed("ann", db => put(edit db, line_by("ann", "2027-03-11")))
}

fn struck(line: Line) -> Line {
  Line { ..line, struck: Strike { at: line.at, reason: "", is_replaced: false } }
}

test "nobody corrects someone else's line" {
  line = struck(line_by("ann", "2027-02-01"))
  expect is_allowed("ann", db => put(edit db, line))
  expect not is_allowed(each("bo", "beth"), db => put(edit db, line))
}

test "a line is never erased or rewritten" {
  line = line_by("ann", "2027-02-01")
  expect not is_allowed("ann", db => db.lines.remove(line.id))
  expect not is_allowed("ann", db => put(edit db, Line { ..line, amount: 2 }))
  expect not is_allowed("ann", db => put(edit db, Line { ..struck(line), note: "Milk" }))

  var once_struck = open_state()
  put(edit once_struck, struck(line))
  expect not is_allowed("ann", once_struck, db => put(edit db, line))
}

test "a line is saved under its own id" {
  expect not is_allowed("ann", db => db.lines.put("another", line_by("ann", "2027-03-01")))
}

test "no two counts stand at one moment" {
  count = Line { ..line_by("ann", "2027-03-01"), kind: :count }
  second = Line { ..count, id: "second" }
  var counted = open_state()
  put(edit counted, count)
  expect not is_allowed("ann", counted, db => put(edit db, second))
  expect is_allowed("ann", counted, db => put(edit db, Line { ..second, at: count.at + 1us }))
  expect is_allowed("ann", counted, db => put(edit db, Line { ..second, kind: :takings }))
  expect is_allowed("ann", counted, db => {
    put(edit db, struck(count))
    put(edit db, second)
  })

  expect not is_allowed("ann", db => {
    put(edit db, count)
    put(edit db, second)
  })
}

test "a closed month never changes" {
  who = each("ann", "beth")
  expect is_allowed(who, db => put(edit db, Line { ..line_by(who, "2027-02-01"), id: "new" }))
  expect not is_allowed(who, db => put(edit db, line_by(who, "2027-01-30")))
  expect not is_allowed("ann", db => put(edit db, struck(line_by("ann", "2027-01-31"))))
}

fn close_until(edit db: State, day: Str) { db.open_from = date(day).start_of_day() }

fn sign_off(edit db: State, by_id: Str) {
  db.closings.put(date("2027-02-01"), Closing { by_id, at: Moment.epoch() })
}

test "only the bookkeeper closes a month, once it ends" {
  expect is_allowed("beth", db => close_until(edit db, "2027-03-01"))
  expect not is_allowed("ann", db => close_until(edit db, "2027-03-01"))
  expect not is_allowed("ann", db => sign_off(edit db, "ann"))
  expect not is_allowed("beth", db => close_until(edit db, "2027-04-01"))
}

test "a closed month is never reopened" {
  expect not is_allowed("beth", db => close_until(edit db, "2027-01-01"))

  var signed_off = open_state()
  sign_off(edit signed_off, "beth")
  expect not is_allowed("beth", signed_off, db => db.closings.remove(date("2027-02-01")))
}

test "who was on duty is fixed with its count" {
  (line, crew) = (line_by("ann", "2027-03-01"), Private("ann", Crew { ids: ["bo"] }))
  expect is_allowed("ann", db => {
    put(edit db, line)
    db.crews.put(line.id, crew)
  })

  expect not is_allowed("ann", db => db.crews.put(each("2027-01-31", "no line"), crew))

  var counted = open_state()
  counted.crews.put("2027-02-01", crew)
  expect not is_allowed("ann", counted, db => db.crews.remove("2027-02-01"))
}

test "only the sample comes with lines in other people's names" {
  is_sample = each(true, false)
  expect is_sample == is_allowed("beth", State {}, db => {
    db.book = Book { ..a_book(), is_sample }
    put(edit db, line_by("ann", "2027-03-01"))
  })

  expect not is_allowed("beth", sample_state(), db => put(edit db, line_by("ann", "2027-03-01")))
}

fn sample_state() -> State {
  State { ..open_state(), book: Book { ..a_book(), is_sample: true } }
}

test "only a sample can be thrown away, by the bookkeeper, and only whole" {
  expect is_allowed("beth", sample_state(), db => empty(edit db))
  expect not is_allowed("ann", sample_state(), db => empty(edit db))
  expect not is_allowed("beth", db => empty(edit db))
  expect not is_allowed("beth", sample_state(), db => { db.book = none })
  expect not is_allowed("beth", db => { db.book = Book { ..a_book(), is_sample: true } })
}

fn empty(edit db: State) {
  for id in db.lines.all().keys() { db.lines.remove(id) }
  db.book = none
}
