// Takes generated steps by several people, seconds apart, over the midnight that ends February. The
// book in figures.tests has one author and whole hours, so it can't tell who did what, or what
// happens within a minute.
import server/backend { Now }
import server/members
import ../share/kinds { Kind }
import ../share/money { Amount, Money }
import ./calendar { Calendar }
import ./duty
import ./entries { Entry }
import ./months
import ./outlook
import ./state { database }
import ./stretches
import ./support/bench { Bench, pick_one, wren }
import ./support/dates { date, february, march }

table Hand | first_name: Str {
  ann      | "Ann"
  beth     | "Beth"
  cy       | "Cy"
}

type MinutesAgo = Int where 0 <= it <= 3

// A new line with no minute is "just now". A number picks one of the lines that stand. Beth strikes
// out someone else's while they're disabled.
type Step =
  | count(Hand, MinutesAgo?)
  | takings(Hand, MinutesAgo?)
  | correct(u8, is_count: Bool, moved_to: MinutesAgo?)
  | strike_out(u8, is_by_beth: Bool)
  | wait_a_minute

// What was done, as the people who did it would tell it. `corrects` is a position in `written`.
data Written {
  id: Text = "",
  by: Hand,
  is_count: Bool,
  minute: Moment,
  is_just_now: Bool = false,
  corrects: Int? = none,
  struck_by: Hand? = none,
}

fn Written.is_standing_count(self) -> Bool { @is_count and @struck_by is none }

// `written` is in the order that the lines were written.
data Diary {
  bench: Bench,
  now: Moment = Calendar(wren).start_of(date("2027-03-01")) - 90s + 1ms,
  written: List<Written> = [],
}

fn Diary.minute(self, ago: MinutesAgo) -> Moment { @now.round_down(1m) - 1m * ago }

// ## Steps

fn Diary.take_step(edit self, step: Step) {
  if @line_for(step) is some(line) { @write(line) }
  if step is :strike_out(pick, is_by_beth)
      and pick_one(@written, pick, it => it.struck_by is none) is some(index) {
    @strike_out(index, if is_by_beth { :beth } else { @written[index].by })
  }

  @now += if step is :wait_a_minute { 1m } else { 7s }
}

// The line that a step tries to write.
fn Diary.line_for(self, step: Step) -> Written? {
  match step {
    :count(by, ago) | :takings(by, ago) => Written {
      by,
      is_count: step is :count(_, _),
      minute: @minute(ago else 0),
      is_just_now: ago is none,
    }
    :correct(pick, is_count, moved_to) => {
      index = try pick_one(@written, pick, it => it.struck_by is none)
      minute = moved_to.map(ago => @minute(ago)) else @written[index].minute
      Written { by: @written[index].by, is_count, minute, corrects: index }
    }
    else => none
  }
}

// No two have the same amount, so a correction always changes something.
fn Diary.entry(self, line: Written) -> Entry {
  Entry {
    kind: if line.is_count { Kind.count } else { :takings },
    amount: Amount(Money.units(1 + @written.size)),
    when: if line.is_just_now { none } else { Calendar(wren).local(line.minute) },
  }
}

fn Diary.write(edit self, line: Written) {
  var id = ""
  (user, entry) = (@bench.user(line.by.name), @entry(line))
  original_id = line.corrects.map(index => copy @written[index].id)
  is_saved = @bench.change(line.by.name, @now, (db, tx) => {
    id = match original_id {
      none => entries.add(edit db, edit tx, entry)
      some(original) => entries.correct(user, edit db, edit tx, original, entry)
    }
  })

  if not is_saved { return }
  if line.corrects is some(index) { @written[index].struck_by = line.by }
  @written.push(Written { ..line, id })
}

fn Diary.strike_out(edit self, index: Int, by: Hand) {
  line = copy @written[index]
  author_id = @bench.id_of(line.by.name)
  expect @bench.change(by.name, @now, (db, tx) => {
    if by != line.by {
      members.disable(edit tx, author_id, members.allowed_by_app(), database)
    }

    entries.strike_out(edit db, edit tx, line.id, "A slip")
  })

  @written[index].struck_by = by
}

// Generated lists are often short, so the book may begin with a count in each of three minutes.
fn beginning(is_counted: Bool) -> List<Step> {
  if not is_counted { return [] }
  [:count(:ann, 3), :takings(:cy, none), :count(:cy, none), :wait_a_minute, :count(:ann, none)]
}

// The ids of the lines, in the ledger's order.
fn Diary.order(self) -> List<Text> {
  stretches.read(@bench.db, @bench.db.open_from).rows.map(row => copy row.line.id)
}

// ## Who changed a stretch's counts

fn Diary.changers(self, start: Written, end: Written) -> List<Text> {
  var hands = Set<Hand>()
  order = @order()
  for count in [start, end] {
    for earlier in @written[..@written.find(count) else panic("it was written")] {
      is_later_dated = (order.find(earlier.id) else 0) > (order.find(count.id) else 0)
      if earlier.is_count and is_later_dated { hands.add(count.by) }
    }

    if count.corrects is not none { hands.add(count.by) }
  }

  for line in @written {
    if line.is_count
        and start.minute <= line.minute <= end.minute
        and line.struck_by is some(hand) {
      hands.add(hand)
    }
  }

  Hand.all.filter(hand => hands.has(hand)).map(hand => Text(hand.first_name))
}

fn Diary.compare_hints(self) {
  counts = @order().filter_map(id => {
    @written.first_where(it => it.id == id and it.is_standing_count())
  })

  var expected = List<(Text, List<Text>)>(), shown = List<(Text, List<Text>)>()
  for i in 1..counts.size {
    expected.push((counts[i].id, @changers(counts[i - 1], counts[i])))
  }

  for month in [february, march] {
    report =
      duty.report_on(@bench.db, @bench.user("beth"), months.read(@bench.db, Calendar(wren), month))
    for id, names in report.changed_by { shown.push((id, names)) }
  }

  expect shown == expected
}

test "a stretch's hint names just those who changed its counts, whoever does what" (
  steps: List<Step>,
  is_counted: Bool,
) {
  var diary = Diary { bench: Bench() }
  for step in beginning(is_counted) + steps {
    diary.take_step(step)
    diary.compare_hints()
  }
}

// ## Where a line goes in its minute

fn Diary.time_of(self, line: Written) -> Moment? { @bench.db.lines.get(line.id)?.at }

// The exact time that a correction keeps, if it does. A line that was dated by hand has no seconds
// to keep when it's made into a count.
fn Diary.kept_time(self, line: Written) -> Moment? {
  original = @written[try line.corrects]
  is_new_count = line.is_count and not original.is_count and @time_of(original) == line.minute
  if original.minute == line.minute and not is_new_count { @time_of(original) } else { none }
}

fn Diary.refuses(self, line: Written) -> Bool {
  if not line.is_count or line.is_just_now { return false }
  kept = @kept_time(line)
  original_id = line.corrects.map(index => copy @written[index].id)
  rivals = @written.filter(it => it.is_standing_count() and it.id != original_id)
  rivals.any(it => if kept is none { it.minute == line.minute } else { @time_of(it) == kept })
}

fn check_place(before: Diary, line: Written, after: Diary) {
  expect (after.written.size == before.written.size) == before.refuses(line)
  saved = after.written.get(before.written.size) else return
  order = after.order()
  expect order.filter(id => id != saved.id) == before.order()

  position = order.find(saved.id) else panic("it's in the ledger")
  neighbors = before.written.filter(it => it.minute == line.minute)
  ahead = neighbors.filter(it => order[..position].has(it.id))
  expect after.time_of(saved) is some(at) and line.minute <= at < line.minute + 1m
  if before.kept_time(line) is some(kept) {
    expect after.time_of(saved) == kept
  } else if line.is_count or line.is_just_now {
    expect ahead == neighbors
  } else {
    expect not ahead.any(it => it.is_count)
  }
}

// The form expects what the saved count is then compared with, and nothing if it's refused.
fn check_preview(before: Diary, count: Written, after: Diary) {
  said = outlook.at(
    before.bench.user(count.by.name),
    Now(before.now),
    before.bench.db,
    before.entry(count).when,
  )
  saved_id = after.written.get(before.written.size)?.id
  stretch = stretches.read(after.bench.db, after.bench.db.open_from)
    .stretches()
    .first_where(it => it.count.id == saved_id)
  expected = stretch.map(it => it.count.amount.units - it.difference)
  match said?.for_count {
    none => expect expected is none
    some(:minute_taken) => expect saved_id is none
    some(:expects(held)) => expect expected == held
  }
}

test "each line goes where it should in its minute, and the form's preview of a count agrees" (
  steps: List<Step>,
  is_counted: Bool,
) {
  var diary = Diary { bench: Bench() }
  for step in beginning(is_counted) + steps {
    before = copy diary
    diary.take_step(step)
    line = before.line_for(step) else continue
    check_place(before, line, diary)
    if step is :count(_, _) { check_preview(before, line, diary) }
  }
}
