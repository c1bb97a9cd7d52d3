// These tests break each rule in `State.rules` on purpose. The mutations never do, so nothing else
// would notice if a rule were weakened or removed.
import ../share/money { Amount }
import ./line { Strike }
import ./support/dates { date }

fn a_book() -> Book {
  Book { cafe: "The Wren", currency: :pound, zone: "UTC", first_day: date("2027-01-01") }
}

fn line_by(author_id: Str, day: Str) -> Line {
  at = date(day).start_of_day()
  Line { id: day, kind: :takings, amount: 20, note: "", at, author_id, written_at: at }
}

fn count_by(author_id: Str, day: Str) -> Line { Line { ..line_by(author_id, day), kind: :count } }

fn put(edit db: State, line: Line) { db.lines.put(line.id, line) }

// January is closed, and it's March 10. Ann has a line in January and one in February.
fn open_state() -> State {
  var db = State { book: a_book(), open_from: date("2027-02-01").start_of_day() }
  for day in ["2027-01-31", "2027-02-01"] { put(edit db, line_by("ann", day)) }
  db
}

fn today() -> Moment { date("2027-03-10").start_of_day() }

// Returns the first rule that this person would break by making the edit. Beth is the bookkeeper.
fn broken_by(who: Str, before: State = open_state(), make_edit: fn(edit State)) -> Text? {
  role: Role = if who == "beth" { :bookkeeper } else { :staff }
  var after = copy before, tx = saved_state.fake_tx(who, today(), role.rank())
  make_edit(edit after)
  saved_state.run_rules(before, after, edit tx)
  (tx.broken_rule?.text()).map(line => copy Str(line))
}

fn is_allowed(who: Str, before: State = open_state(), make_edit: fn(edit State)) -> Bool {
  broken_by(who, before, make_edit) is none
}

fn open(edit db: State, book: Book) {
  db.book = book
  close_until(edit db, "2027-01-01")
}

test "only the bookkeeper names other people" {
  expect is_allowed(each("ann", "beth"), db => db.names.put("ann", "Ann"))
  expect not is_allowed("bo", db => db.names.put("ann", "Ann"))
}

test "a name never changes once the book is open" {
  var named = open_state()
  named.names.put("ann", "Ann")
  expect not is_allowed(each("ann", "beth"), named, db => db.names.put("ann", "Bo"))
  expect not is_allowed("beth", named, db => db.names.remove("ann"))
  expect is_allowed("beth", State { names: named.names }, db => db.names.put("ann", "Bo"))
}

test "no two people have one name" {
  var before = open_state(), tx = saved_state.fake_tx("beth", today(), Role.bookkeeper.rank())
  ann = members.add_account(edit tx, "ann@example.com", members.no_password(), database)
  before.names.put(ann.id, "Ann")
  before.names.put("withdrawn", "Cy")
  (name, is_taken) = each(("Ann", true), (" ann", true), ("Ann B", false), ("Cy", false))
  var after = copy before
  after.names.put("new", Name(name))
  saved_state.run_rules(before, after, edit tx)
  expect (tx.broken_rule is not none) == is_taken
}

test "only the bookkeeper opens the book, once" {
  expect is_allowed("beth", State {}, db => open(edit db, a_book()))
  expect broken_by("ann", State {}, db => open(edit db, a_book()))
    == "only the bookkeeper opens the book, once"
  expect not is_allowed("beth", db => { db.book = Book { ..a_book(), zone: "Asia/Tokyo" } })
  expect not is_allowed("beth", db => { db.book = none })
}

test "nobody writes in someone else's name" {
  expect is_allowed("ann", db => put(edit db, line_by("ann", "2027-03-01")))
  expect not is_allowed(each("bo", "beth"), db => put(edit db, line_by("ann", "2027-03-01")))
}

test "nothing is dated in the future" {
  expect is_allowed("ann", db => put(edit db, line_by("ann", "2027-03-10")))
  expect not is_allowed("ann", db => put(edit db, line_by("ann", "2027-03-11")))
}

fn struck(line: Line, is_replaced: Bool = false) -> Line {
  Line { ..line, struck: Strike { at: line.at, reason: "", is_replaced } }
}

test "nobody corrects someone else's line" {
  line = struck(line_by("ann", "2027-02-01"))
  expect is_allowed("ann", db => put(edit db, line))
  expect not is_allowed(each("bo", "beth"), db => put(edit db, line))
}

// Returns the first rule that this person would break by putting a strike on a line of Cy's.
fn broken_by_strike(
  who: Str,
  strike: Strike,
  has_left: Bool = true,
  day: Str = "2027-03-01",
) -> Text? {
  role: Role = if who == "beth" { :bookkeeper } else { :staff }
  var before = open_state(), tx = saved_state.fake_tx(who, today(), role.rank())
  cy = members.add_account(edit tx, "cy@example.com", members.no_password(), database)
  if has_left {
    members.disable(edit tx, cy.id, members.allowed_by_app(), database)
  }

  line = line_by(cy.id, day)
  put(edit before, line)
  var after = copy before
  put(edit after, Line { ..line, struck: strike })
  saved_state.run_rules(before, after, edit tx)
  (tx.broken_rule?.text()).map(rule => copy Str(rule))
}

fn strike_by(bookkeeper_id: Text?) -> Strike {
  Strike { at: today(), reason: "A slip", is_replaced: false, bookkeeper_id }
}

test "only a bookkeeper strikes out another's line, once they've left" {
  rule = "only a bookkeeper strikes out another's line, once they've left"
  expect broken_by_strike("beth", strike_by("beth")) is none
  expect broken_by_strike("beth", strike_by("beth"), has_left: false) == rule
  expect broken_by_strike("ann", strike_by("ann")) == rule
  expect broken_by_strike("beth", Strike { ..strike_by("beth"), is_replaced: true })
    == "nobody corrects someone else's line"
  expect broken_by_strike("beth", strike_by("beth"), day: "2027-01-15")
    == "a closed month never changes"
}

test "striking out another's line records who did it, and why" {
  rule = "striking out another's line records who did it, and why"
  for strike in [strike_by(none), strike_by("ann"), Strike { ..strike_by("beth"), reason: " " }] {
    expect broken_by_strike("beth", strike) == rule
  }

  blamed_on_beth = Line { ..line_by("ann", "2027-02-01"), struck: strike_by("beth") }
  expect broken_by("ann", db => put(edit db, blamed_on_beth)) == rule
}

test "a line is never erased or rewritten" {
  line = line_by("ann", "2027-02-01")
  expect not is_allowed("ann", db => db.lines.remove(line.id))
  expect not is_allowed("ann", db => put(edit db, Line { ..line, amount: 2 }))
  expect not is_allowed("ann", db => put(edit db, Line { ..struck(line), note: "Milk" }))

  var once_struck = open_state()
  put(edit once_struck, struck(line))
  expect not is_allowed("ann", once_struck, db => put(edit db, line))
}

test "a correction strikes out its original" {
  original = line_by("ann", "2027-02-01")
  correction = Line { ..line_by("ann", "2027-03-01"), corrects: original.id }
  rule = "a correction strikes out its original"
  expect broken_by("ann", db => put(edit db, correction)) == rule
  expect broken_by("ann", db => put(edit db, Line { ..correction, corrects: "no line" })) == rule

  is_replaced = each(true, false)
  expect is_replaced == is_allowed("ann", db => {
    put(edit db, struck(original, is_replaced))
    put(edit db, correction)
  })

  var corrected_already = open_state()
  put(edit corrected_already, struck(original, is_replaced: true))
  expect broken_by("ann", corrected_already, db => put(edit db, correction)) == rule
}

test "a line is saved under its own id" {
  expect not is_allowed("ann", db => db.lines.put("another", line_by("ann", "2027-03-01")))
}

test "no two counts stand at one moment" {
  count = count_by("ann", "2027-03-01")
  second = Line { ..count, id: "second" }
  var counted = open_state()
  put(edit counted, count)
  expect not is_allowed("ann", counted, db => put(edit db, second))
  expect is_allowed("ann", counted, db => put(edit db, Line { ..second, at: count.at + 1us }))
  expect is_allowed("ann", counted, db => put(edit db, Line { ..second, kind: :takings }))
  expect is_allowed("ann", counted, db => {
    put(edit db, struck(count))
    put(edit db, second)
  })

  expect not is_allowed("ann", db => {
    put(edit db, count)
    put(edit db, second)
  })
}

test "a closed month never changes" {
  who = each("ann", "beth")
  expect is_allowed(who, db => put(edit db, Line { ..line_by(who, "2027-02-01"), id: "new" }))
  rule = "a closed month never changes"
  expect broken_by(who, db => put(edit db, line_by(who, "2027-01-30"))) == rule
  expect broken_by("ann", db => put(edit db, struck(line_by("ann", "2027-01-31")))) == rule
}

fn close_until(edit db: State, day: Str) { db.open_from = date(day).start_of_day() }

fn sign_off(edit db: State, by_id: Str, month: Str = "2027-02", at: Moment = today()) {
  db.closings.put(date("{month}-01"), Closing { by_id, at })
}

fn close_february(edit db: State, by_id: Str, until: Str = "2027-03-01") {
  close_until(edit db, until)
  sign_off(edit db, by_id)
}

fn february_closed() -> State {
  var db = open_state()
  close_february(edit db, "beth")
  db
}

test "only the bookkeeper closes a month, once it ends" {
  rule = "only the bookkeeper closes a month, once it ends"
  expect is_allowed("beth", db => close_february(edit db, "beth"))
  expect broken_by("ann", db => close_february(edit db, "ann")) == rule
  expect broken_by("ann", db => close_until(edit db, "2027-03-01")) == rule
  expect broken_by("ann", db => sign_off(edit db, "ann")) == rule
  expect rule == broken_by("beth", february_closed(), db => {
    close_until(edit db, "2027-04-01")
    sign_off(edit db, "beth", "2027-03")
  })
}

test "a closed month is never reopened" {
  rule = "a closed month is never reopened"
  expect broken_by("beth", db => close_until(edit db, "2027-01-01")) == rule
  expect broken_by("beth", february_closed(), db => db.closings.remove(date("2027-02-01"))) == rule
}

test "months are closed whole, in order, and on record" {
  rule = "months are closed whole, in order, and on record"
  expect broken_by("beth", db => close_until(edit db, "2027-03-01")) == rule
  expect broken_by("beth", db => sign_off(edit db, "beth")) == rule
  expect broken_by("beth", db => close_february(edit db, "ann")) == rule
  for until in ["2027-02-15", "2027-02-28", "2027-03-02"] {
    expect broken_by("beth", db => close_february(edit db, "beth", until)) == rule
  }

  expect rule == broken_by("beth", db => {
    close_until(edit db, "2027-03-01")
    sign_off(edit db, "beth", at: today() - 24h)
  })

  expect rule == broken_by("beth", db => {
    close_february(edit db, "beth")
    sign_off(edit db, "beth", "2027-03")
  })

  january_open = State { ..open_state(), open_from: date("2027-01-01").start_of_day() }
  expect broken_by("beth", january_open, db => close_february(edit db, "beth")) == rule

  // Midnight in Greenwich is nine hours into March in Tokyo.
  in_tokyo = State { ..open_state(), book: Book { ..a_book(), zone: "Asia/Tokyo" } }
  expect broken_by("beth", in_tokyo, db => close_february(edit db, "beth")) == rule
  expect is_allowed("beth", in_tokyo, db => {
    close_february(edit db, "beth")
    db.open_from -= 9h
  })
}

test "a book begins at the start of its first day, with nothing closed" {
  rule = "months are closed whole, in order, and on record"
  expect broken_by("beth", State {}, db => close_until(edit db, "2027-01-01")) == rule
  expect rule == broken_by("beth", State {}, db => {
    open(edit db, a_book())
    if each(true, false) { close_until(edit db, "2027-01-15") } else { sign_off(edit db, "beth") }
  })
}

test "a new line is dated in the open book" {
  rule = "a new line is dated in the open book"
  expect broken_by("ann", State {}, db => put(edit db, line_by("ann", "2027-03-01"))) == rule
  expect rule == broken_by("beth", State {}, db => {
    open(edit db, a_book())
    put(edit db, line_by("beth", "2026-12-31"))
  })

  expect rule == broken_by("beth", db => {
    close_february(edit db, "beth")
    put(edit db, line_by("beth", "2027-02-28"))
  })
}

test "who was on duty is fixed with its count" {
  (count, crew) = (count_by("ann", "2027-03-01"), Private("ann", Crew { ids: ["bo"] }))
  expect is_allowed("ann", db => {
    put(edit db, count)
    db.crews.put(count.id, crew)
  })

  rule = "who was on duty is fixed with its count"
  expect broken_by("ann", db => db.crews.put(each("2027-01-31", "no line"), crew)) == rule

  var counted = open_state()
  put(edit counted, count)
  expect broken_by("ann", counted, db => db.crews.put(count.id, crew)) == rule
  counted.crews.put(count.id, crew)
  expect broken_by("ann", counted, db => db.crews.remove(count.id)) == rule
  expect broken_by("ann", counted, db => db.crews.put(count.id, Private("ann", Crew { ids: [] })))
    == rule
}

test "who was on duty is saved under whoever counted" {
  (line, owner) = each((count_by("ann", "2027-03-01"), "bo"), (line_by("ann", "2027-03-01"), "ann"))
  expect "who was on duty is saved under whoever counted" == broken_by("ann", db => {
    put(edit db, line)
    db.crews.put(line.id, Private(owner, Crew { ids: ["bo"] }))
  })
}

test "only the sample comes with lines in other people's names" {
  is_sample = each(true, false)
  expect is_sample == is_allowed("beth", State {}, db => {
    open(edit db, Book { ..a_book(), is_sample })
    put(edit db, line_by("ann", "2027-03-01"))
  })

  expect not is_allowed("beth", sample_state(), db => put(edit db, line_by("ann", "2027-03-01")))
}

fn sample_state() -> State {
  State { ..open_state(), book: Book { ..a_book(), is_sample: true } }
}

test "only a sample can be thrown away, by the bookkeeper, and only whole" {
  expect is_allowed("beth", sample_state(), db => empty(edit db))
  expect not is_allowed("ann", sample_state(), db => empty(edit db))
  expect not is_allowed("beth", db => empty(edit db))
  expect not is_allowed("beth", sample_state(), db => { db.book = none })
  expect not is_allowed("beth", db => { db.book = Book { ..a_book(), is_sample: true } })
}

fn empty(edit db: State) {
  for id in db.lines.all().keys() { db.lines.remove(id) }
  db.book = none
}

// ## Questions

// The stretch that a count ends at the start of a day, and that began on the day before.
fn span_until(day: Str, difference: Int) -> Span {
  until = date(day).start_of_day()
  since_id = "{calendar.days_after(date(day), -1)}"
  Span { since_id, until_id: day, since: until - 24h, until, difference }
}

fn question_key(day: Str) -> QuestionKey { (date(day).start_of_day(), day) }

fn put_question(edit db: State, person_id: Str, day: Str, text: Remark = "Why?") {
  question = Question { span: span_until(day, -500), text, by_id: "beth", at: today() }
  db.questions.put(question_key(day), Private(person_id, question))
}

fn put_answer(edit db: State, person_id: Str, day: Str, text: Remark = "Milk") {
  db.answers.put(question_key(day), Private(person_id, Answer { text, at: today() }))
}

// Ann has been asked about a day in January and two in February, and has answered the last.
fn asked_state() -> State {
  var db = open_state()
  for day in ["2027-01-31", "2027-02-01", "2027-02-02"] { put_question(edit db, "ann", day) }
  put_answer(edit db, "ann", "2027-02-02")
  db
}

// Returns the first rule that this person would break by asking Cy.
fn broken_by_asking(who: Str, has_left: Bool = false, day: Str = "2027-02-01") -> Text? {
  role: Role = if who == "beth" { :bookkeeper } else { :staff }
  var after = open_state(), tx = saved_state.fake_tx(who, today(), role.rank())
  cy = members.add_account(edit tx, "cy@example.com", members.no_password(), database)
  if has_left {
    members.disable(edit tx, cy.id, members.allowed_by_app(), database)
  }

  put_question(edit after, cy.id, day)
  saved_state.run_rules(open_state(), after, edit tx)
  (tx.broken_rule?.text()).map(rule => copy Str(rule))
}

test "only a bookkeeper asks, and only someone who works here" {
  rule = "only a bookkeeper asks, and only someone who works here"
  expect broken_by_asking("beth") is none
  expect broken_by_asking("ann") == rule and broken_by_asking("beth", has_left: true) == rule
  expect broken_by("beth", db => put_question(edit db, "no account", "2027-02-01")) == rule
}

test "nobody answers for someone else" {
  expect is_allowed("ann", asked_state(), db => put_answer(edit db, "ann", "2027-02-01"))
  (who, owner, day) = each(
    ("bo", "bo", "2027-02-01"),
    ("beth", "ann", "2027-02-01"),
    ("ann", "bo", "2027-02-01"),
    ("ann", "ann", "2027-02-03"),
  )

  expect broken_by(who, asked_state(), db => put_answer(edit db, owner, day))
    == "nobody answers for someone else"
}

test "a question or an answer is never edited or erased" {
  (who, day) = (each("ann", "beth"), "2027-02-02")
  rule = "a question or an answer is never edited or erased"
  expect broken_by(who, asked_state(), db => put_question(edit db, "ann", day, "How?")) == rule
  expect broken_by(who, asked_state(), db => put_answer(edit db, "ann", day, "Bread")) == rule
  expect broken_by(who, asked_state(), db => db.questions.remove(question_key(day))) == rule
  expect broken_by(who, asked_state(), db => db.answers.remove(question_key(day))) == rule
}

test "a closed month's questions never change" {
  rule = "a closed month's questions never change"
  expect broken_by_asking("beth", day: "2027-01-31") == rule
  expect broken_by("ann", asked_state(), db => put_answer(edit db, "ann", "2027-01-31")) == rule
}

test "nothing that was asked, answered or settled is left of a sample that's thrown away" {
  var before = sample_state()
  match each(0..4) {
    0 => put_question(edit before, "ann", "2027-02-01")
    1 => put_answer(edit before, "ann", "2027-02-01")
    2 => before.settlements.put("settlement", write_off())
    else => before.settlement_notes.put("settlement", Private("beth", Remark("Wrong change")))
  }

  expect broken_by("beth", before, db => empty(edit db))
    == "nothing is left of a sample that's thrown away"
}

// ## Settlements

// There's a count at the start of each day from January 30 to February 4.
fn counted_state() -> State {
  var db = State { book: a_book(), open_from: date("2027-02-01").start_of_day() }
  amounts: [Amount] = [100, 95, 97, 90, 80, 80]
  for i, amount in amounts {
    day = calendar.days_after(date("2027-01-30"), i)
    put(edit db, Line { ..count_by("ann", "{day}"), amount })
  }

  db
}

fn over_by_two() -> Span { span_until("2027-02-01", 200) }
fn short_by_seven() -> Span { span_until("2027-02-02", -700) }

fn settlement_of(terms: Terms) -> Settlement { Settlement { terms, by_id: "beth", at: today() } }

fn write_off() -> Settlement { settlement_of(:write_off(short_by_seven())) }

fn put_settlement(edit db: State, made: Settlement) {
  db.settlements.put("settlement", made)
  db.settlement_notes.put("settlement", Private("beth", Remark("Wrong change")))
}

fn settled_state(made: Settlement = write_off()) -> State {
  var db = counted_state()
  put_settlement(edit db, made)
  db
}

fn undone(by_id: Str, made: Settlement = write_off()) -> Settlement {
  Settlement { ..made, ended: :undone(by_id: Text(by_id), at: today()) }
}

test "only a bookkeeper settles or undoes, in her own name" {
  rule = "only a bookkeeper settles or undoes, in her own name"
  expect is_allowed("beth", counted_state(), db => put_settlement(edit db, write_off()))
  expect is_allowed("beth", settled_state(), db => put_settlement(edit db, undone("beth")))
  for who in ["ann", "beth"] {
    anns = Settlement { ..write_off(), by_id: "ann" }
    expect broken_by(who, counted_state(), db => put_settlement(edit db, anns)) == rule
    expect broken_by(who, settled_state(), db => put_settlement(edit db, undone("ann"))) == rule
  }

  for made in [undone("beth"), Settlement { ..write_off(), at: today() - 1h }] {
    expect broken_by("beth", counted_state(), db => put_settlement(edit db, made)) == rule
  }
}

test "a settlement is never erased, rewritten or revived" {
  rule = "a settlement is never erased, rewritten or revived"
  another = undone("beth", settlement_of(:write_off(over_by_two())))
  expect broken_by("beth", settled_state(), db => db.settlements.remove("settlement")) == rule
  expect broken_by("beth", settled_state(), db => put_settlement(edit db, another)) == rule
  expect broken_by(
    "beth",
    settled_state(undone("dee")),
    db => put_settlement(edit db, each(write_off(), undone("beth"))),
  ) == rule
}

test "a note is fixed with its settlement" {
  (rule, note) = ("a note is fixed with its settlement", Private("beth", Remark("Theft")))
  expect broken_by("beth", counted_state(), db => db.settlements.put("settlement", write_off()))
    == rule
  expect broken_by("beth", settled_state(), db => db.settlement_notes.remove("settlement")) == rule
  expect broken_by(
    "beth",
    settled_state(),
    db => db.settlement_notes.put(each("settlement", "none"), note),
  ) == rule
}

test "a closed month's settlements never change" {
  rule = "a closed month's settlements never change"
  januarys = settlement_of(:write_off(span_until("2027-01-31", -500)))
  expect broken_by("beth", counted_state(), db => put_settlement(edit db, januarys)) == rule
  expect broken_by(
    "beth",
    settled_state(januarys),
    db => put_settlement(edit db, undone("beth", januarys)),
  ) == rule
}

test "asking and settling move no money" {
  rule = "asking and settling move no money"
  expect rule == broken_by("beth", counted_state(), db => {
    put_settlement(edit db, write_off())
    put(edit db, line_by("beth", "2027-03-01"))
  })

  expect rule == broken_by("ann", asked_state(), db => {
    put_answer(edit db, "ann", "2027-02-01")
    put(edit db, line_by("ann", "2027-03-01"))
  })
}

test "a settlement is of stretches that could be settled that way" {
  pair = settlement_of(:miscount(over_by_two(), short_by_seven()))
  expect is_allowed("beth", counted_state(), db => put_settlement(edit db, pair))
  wrong: List<Terms> = [
    :write_off(Span { ..short_by_seven(), difference: -600 }),
    :write_off(Span { ..short_by_seven(), since_id: "2027-01-31" }),
    :write_off(Span {
      ..over_by_two(),
      until: short_by_seven().until,
      until_id: "2027-02-02",
      difference: -500,
    }),
    :write_off(span_until("2027-02-04", 0)),
    :miscount(short_by_seven(), span_until("2027-02-03", -1_000)),
    :miscount(over_by_two(), span_until("2027-02-03", -1_000)),
    :miscount(span_until("2027-01-31", -500), over_by_two()),
  ]

  for terms in wrong {
    expect broken_by("beth", counted_state(), db => put_settlement(edit db, settlement_of(terms)))
      == "a settlement is of stretches that could be settled that way"
  }
}

test "a settlement lapses just when its stretches change" {
  rule = "a settlement lapses just when its stretches change"
  lapsed = Settlement { ..write_off(), ended: :lapsed(at: today()) }
  late = Line { ..line_by("ann", "2027-02-02"), id: "late" }
  expect broken_by("ann", settled_state(), db => put(edit db, late)) == rule
  expect broken_by("ann", settled_state(), db => put_settlement(edit db, lapsed)) == rule
  expect is_allowed("ann", settled_state(), db => {
    put(edit db, late)
    put_settlement(edit db, lapsed)
  })
}
