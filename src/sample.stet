// Fills a new book with a sample fortnight that ends today, and adds accounts for its staff.
import calls
import time { TimeOfDay }
import tzdata
import zone { LocalTime }
import server/backend { After, Password, Tx }
import server/members { PasswordHash }
import server/private_rows { Private }
import ../share/money { Amount, Cents, Money }
import ./calendar { Calendar, days_after }
import ./fortnight { Hand, Jotting }
import ./line { Line, Strike }
import ./roles { Bookkeeper }
import ./state { Book, Crew, database, Name, State }

// The bookkeeper chooses the sample staff's password, since a known one would let anyone in.
// Hashing it needs a port, so Loading's `save` is the transaction.
export mutation load(_: Bookkeeper, zone: Text, password: Password) -> After<Loading, ()> {
  After(Loading { zone, hash: backend.hash_password(password, database) })
}

type Loading { zone: Text, hash: PasswordHash }

Loading is backend.Change {
  fn save(self, bookkeeper: Bookkeeper, edit db: State, edit tx: Tx) {
    if db.book is not none { fail calls.invalid("The book has already been opened.") }
    clocks = tzdata.load(@zone) else fail calls.invalid("This device's time zone isn't known.")
    first_day = days_after(clocks.to_local(tx.now).date, 1 - fortnight.days)
    book = Book {
      cafe: "The Copper Kettle",
      currency: :pound,
      zone: @zone,
      first_day,
      is_sample: true,
    }

    start = clocks.start_of_day(first_day)
    if not (db.open_from <= start <= tx.now) { panic("a blank book is open from long ago") }
    db.open_from = start

    var ids = Map<Hand, Text>()
    for hand in Hand.all {
      ids[hand] = add_account(bookkeeper, edit db, edit tx, hand, @hash)
    }

    for jotting in fortnight.jottings() {
      invariant every id: Text {
        if db.lines.row(id) is some(line) and not identical((old db).lines.row(id), some(line)) {
          line.id == id and (not line.is_standing_count() or db.has_no_other_count(id, line.at))
        }
      }

      write(edit db, edit tx, book, ids, jotting)
    }

    db.book = book
  }
}

// Leaves a blank book, and keeps the accounts of any real people who have been invited.
export mutation discard(bookkeeper: Bookkeeper, edit db: State, edit tx: Tx) {
  if db.book?.is_sample != true { fail calls.invalid("Only the sample can be thrown away.") }
  for hand in Hand.all {
    id = tx.members.any_by_name(email_of(hand))?.id else continue
    members.remove_account(edit tx, id, members.as_staff(bookkeeper), database)
    db.names.remove(id)
  }

  for id in db.lines.all().keys() { db.lines.remove(id) }
  for id in db.crews.all().keys() { db.crews.remove(id) }
  for key in db.questions.all().keys() { db.questions.remove(key) }
  for key in db.answers.all().keys() { db.answers.remove(key) }
  for id in db.settlements.all().keys() { db.settlements.remove(id) }
  for id in db.settlement_notes.all().keys() { db.settlement_notes.remove(id) }
  for month in db.closings.all().keys() { db.closings.remove(month) }
  db.open_from = Moment.epoch()
  db.book = none
}

fn email_of(hand: Hand) -> Text { "{hand.name}@sample.example" }

fn add_account(
  bookkeeper: Bookkeeper,
  edit db: State,
  edit tx: Tx,
  hand: Hand,
  hash: PasswordHash,
) -> Text {
  id = members.add_account(edit tx, email_of(hand), hash, database).id
  members.confirm_address(edit tx, id, email_of(hand), members.as_staff(bookkeeper), database)
  db.names.put(id, Name.of(hand.first_name) else panic("that's a name"))
  id
}

fn write(edit db: State, edit tx: Tx, book: Book, ids: Map<Hand, Text>, jotting: Jotting) {
  time = TimeOfDay.of(jotting.clock / 100, jotting.clock % 100, 0) else panic("that's a time")
  at = Calendar(book).moment(LocalTime { date: days_after(book.first_day, jotting.day), time })
  if not (db.open_from <= at <= tx.now) { return }  // The rest of today hasn't happened yet.

  var line = Line {
    id: tx.new_id(),
    kind: jotting.kind,
    amount: amount(jotting.cents),
    note: jotting.note,
    at,
    author_id: id_of(ids, jotting.by),
    written_at: at + 24h * jotting.days_late,
  }

  if jotting.mistyped_as is some(typed) {
    struck = Strike { at: at + 5m, reason: "", is_replaced: true }
    db.lines.insert(line.id, Line { ..line, amount: amount(typed), struck })
    line = Line { ..line, id: tx.new_id(), written_at: struck.at, corrects: line.id }
  }

  if line.kind is :count and not db.is_only_count(line.id, at) {
    panic("the sample's counts are hours apart")
  }

  db.lines.insert(line.id, line)
  if line.kind is :count {
    crew = Crew { ids: jotting.on_duty.map(hand => id_of(ids, hand)).sorted() }
    db.crews.insert(line.id, Private(line.author_id, crew))
  }
}

fn id_of(ids: Map<Hand, Text>, hand: Hand) -> Text {
  ids.get(hand) else panic("each has an account")
}

fn amount(cents: Cents) -> Amount { Amount.of(Money.units(cents)) else panic("that's an amount") }
