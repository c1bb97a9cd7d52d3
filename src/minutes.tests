// Takes generated steps by several people, seconds apart, over the midnight that ends February. The
// book in figures.tests has one author and whole hours, so it can't tell who did what, or what
// happens within a minute.
import server/backend { Now, User }
import server/members { Members }
import server/saved_state { Tx }
import ../share/kinds { Kind }
import ../share/money { Amount, Money }
import ./book { date }
import ./calendar { Calendar }
import ./duty
import ./entries { Entry }
import ./months { february, march }
import ./roles { Role }
import ./state { Book, database }
import ./stretches

table Hand | first_name: Str {
  ann      | "Ann"
  beth     | "Beth"
  cy       | "Cy"
}

type MinutesAgo = Int where 0 <= it <= 3

// A new line with no minute is "just now". A number picks one of the lines that stand. Beth strikes
// out someone else's while they're disabled.
type Step =
  | count(Hand, MinutesAgo?)
  | takings(Hand, MinutesAgo?)
  | correct(u8, is_count: Bool, moved_to: MinutesAgo?)
  | strike_out(u8, is_by_beth: Bool)
  | wait_a_minute

// What was done, as the people who did it would tell it.
data Written {
  id: Text,
  by: Hand,
  is_count: Bool,
  minute: Moment,
  is_correction: Bool = false,
  struck_by: Hand? = none,
}

const wren = Book { cafe: "The Wren", currency: :pound, zone: "UTC", first_day: date("2027-02-28") }

// `written` is in the order that the lines were written.
data Cafe {
  db: State,
  accounts: Members,
  ids: List<Text>,
  now: Moment,
  written: List<Written> = [],
}

fn Cafe.new() -> Cafe {
  var db = State { book: wren, open_from: wren.first_day.start_of_day() }, ids = List<Text>()
  now = date("2027-03-01").start_of_day() - 90s + 1ms
  var tx = saved_state.fake_tx("", now)
  for hand in Hand.all {
    id = members.add_account(edit tx, "{hand.name}@example.com", members.no_password(), database).id
    db.names.put(id, state.Name(hand.first_name))
    ids.push(id)
  }

  Cafe { db, accounts: tx.members, ids, now }
}

fn Cafe.user(self, hand: Hand) -> User { backend.fake_user(@ids[Int(hand)]) }

fn Cafe.minute(self, ago: MinutesAgo) -> Moment { @now.round_down(1m) - 1m * ago }

// ## Steps

fn Cafe.take_step(edit self, step: Step) {
  match step {
    :count(by, ago) => @add(by, true, ago)
    :takings(by, ago) => @add(by, false, ago)
    :correct(pick, is_count, moved_to) => if @picked(pick) is some(index) {
      @correct(index, is_count, moved_to.map(ago => @minute(ago)) else @written[index].minute)
    }
    :strike_out(pick, is_by_beth) => if @picked(pick) is some(index) {
      @strike_out(index, if is_by_beth { :beth } else { @written[index].by })
    }
    :wait_a_minute => @now += 1m
  }

  @now += 7s
}

fn Cafe.picked(self, pick: u8) -> Int? {
  var choices = List<Int>()
  for i, line in @written {
    if line.struck_by is none { choices.push(i) }
  }

  if choices.is_empty() { none } else { choices[Int(pick) % choices.size] }
}

// No two have the same amount, so a correction always changes something.
fn Cafe.entry(self, is_count: Bool, minute: Moment?) -> Entry {
  Entry {
    kind: if is_count { Kind.count } else { :takings },
    amount: Amount(Money.units(1 + @written.size)),
    when: minute.map(it => Calendar(wren).local(it)),
  }
}

fn Cafe.add(edit self, by: Hand, is_count: Bool, ago: MinutesAgo?) {
  var id = ""
  (minute, entry) = (@minute(ago else 0), @entry(is_count, ago.map(it => @minute(it))))
  is_saved = @change(by, (db, tx) => { id = entries.add(edit db, edit tx, entry) })
  if is_saved { @written.push(Written { id, by, is_count, minute }) }
}

fn Cafe.correct(edit self, index: Int, is_count: Bool, minute: Moment) {
  var id = copy @written[index].id
  by = @written[index].by
  (user, entry) = (@user(by), @entry(is_count, minute))
  is_saved = @change(by, (db, tx) => { id = entries.correct(user, edit db, edit tx, id, entry) })
  if not is_saved { return }
  @written[index].struck_by = by
  @written.push(Written { id, by, is_count, minute, is_correction: true })
}

fn Cafe.strike_out(edit self, index: Int, by: Hand) {
  line = copy @written[index]
  author_id = copy @ids[Int(line.by)]
  expect @change(by, (db, tx) => {
    if by != line.by {
      members.disable(edit tx, author_id, members.allowed_by_app(), database)
    }

    entries.strike_out(edit db, edit tx, line.id, "A slip")
  })

  @written[index].struck_by = by
}

// Runs a mutation as the store would, but forgets what it does to the accounts.
fn Cafe.change<E>(edit self, by: Hand, mutate: fn(edit State, edit Tx) fails E) -> Bool {
  role: Role = if by is :beth { :bookkeeper } else { :staff }
  var after = copy @db, tx = saved_state.fake_tx(@ids[Int(by)], @now, role.rank())
  tx.members = copy @accounts
  mutate(edit after, edit tx) catch _ { return false }
  saved_state.run_rules(@db, after, edit tx)
  expect tx.broken_rule is none
  @db = after
  true
}

// The ids of the lines, in the ledger's order.
fn Cafe.order(self) -> List<Text> {
  stretches.read(@db, @db.open_from).rows.map(row => copy row.line.id)
}

// ## Who changed a stretch's counts

fn Cafe.changers(self, start: Written, end: Written) -> List<Text> {
  var hands = Set<Hand>()
  order = @order()
  for count in [start, end] {
    for earlier in @written[..@written.find(count) else panic("it was written")] {
      is_later_dated = (order.find(earlier.id) else 0) > (order.find(count.id) else 0)
      if earlier.is_count and is_later_dated { hands.add(count.by) }
    }

    if count.is_correction { hands.add(count.by) }
  }

  for line in @written {
    if line.is_count
        and start.minute <= line.minute <= end.minute
        and line.struck_by is some(hand) {
      hands.add(hand)
    }
  }

  Hand.all.filter(hand => hands.has(hand)).map(hand => Text(hand.first_name))
}

fn Cafe.compare_hints(self) {
  counts = @order().filter_map(id => {
    @written.first_where(it => it.id == id and it.is_count and it.struck_by is none)
  })

  var expected = List<(Text, List<Text>)>(), shown = List<(Text, List<Text>)>()
  for i in 1..counts.size {
    expected.push((counts[i].id, @changers(counts[i - 1], counts[i])))
  }

  for month in [february, march] {
    report = duty.report_on(@db, @user(:beth), months.read(@db, Calendar(wren), month))
    for id, names in report.changed_by { shown.push((id, names)) }
  }

  expect shown == expected
}

// Generated lists are often short, so the book may begin with a count in each of three minutes.
fn beginning(is_counted: Bool) -> List<Step> {
  if not is_counted { return [] }
  [:count(:ann, 3), :takings(:cy, none), :count(:cy, none), :wait_a_minute, :count(:ann, none)]
}

test "a stretch's hint names just those who changed its counts, whoever does what" (
  steps: List<Step>,
  is_counted: Bool,
) {
  var cafe = Cafe()
  for step in beginning(is_counted) + steps {
    cafe.take_step(step)
    cafe.compare_hints()
  }
}
