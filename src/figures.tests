// Takes generated steps in the real book and in the one in model.tests, and compares all that the
// summary, the ledger, the statements and the bookkeeper's report say after each.
import calls { Seen }
import time { YearMonth }
import zone { LocalTime }
import server/backend { Now, User }
import ../share/money { Amount, Money }
import ../share/ways { Way }
import ./crews
import ./duty
import ./entries { Entry }
import ./ledger
import ./model { Hour, Jotting, Model, ModelStretch, Worker, first_of_march }
import ./months
import ./outlook
import ./settlement { Settlement }
import ./settling
import ./spreadsheet
import ./summary
import ./support/bench { Bench, pick_one, wren }
import ./support/dates { february, local, march }
import ./support/downloads { sheet_rows }

// A number picks one of the lines that stand, or any line if it's at least `any_line`. To settle,
// it picks a stretch, and to undo, a settlement.
type Step =
  | count(Hour, u8, Set<Worker>)
  | add(Hour, Kind, u8)
  | move(u8, Hour)
  | change_amount(u8, u8)
  | change_kind(u8, Kind)
  | change_crew(u8, Set<Worker>)
  | strike_out(u8)
  | write_off(u8, u8?)
  | miscount(u8, skips_one: Bool)
  | undo(u8)
  | wait
  | close_february

const any_line = 250

fn on_clock(hour: Int) -> LocalTime {
  local("03-01 00:00").plus(1h * (hour - first_of_march)) else panic("that's a time")
}

fn moment(hour: Int) -> Moment { Calendar(wren).moment(on_clock(hour)) }

// `ids` has the real id of each of the model's lines. Ann writes them all, so she sees each crew.
data Books { bench: Bench, model: Model = Model {}, ids: List<Text> = [] }

fn Books.id_of(self, worker: Worker) -> Text { @bench.id_of(worker.name) }

fn Books.ann(self) -> User { @bench.user("ann") }

// A fake Tx makes its ids from the time, so each change gets its own.
fn Books.now(self) -> Now {
  Now(moment(@model.hour) + 30m + 1ms * (@model.history.size + @model.settlements.size))
}

// ## Steps

fn Books.take_step(edit self, step: Step) {
  match step {
    :count(at, cents, crew) => @add(Jotting { at, kind: :count, cents, crew: in_order(crew) })
    :add(at, kind, cents) => @add(Jotting { at, kind, cents })
    :move(pick, at) => @correct(pick, it => { it.at = at })
    :change_amount(pick, cents) => @correct(pick, it => { it.cents = cents })
    :change_kind(pick, kind) => @correct(pick, it => { it.kind = kind })
    :change_crew(pick, crew) => @correct(pick, it => { it.crew = in_order(crew) })
    :strike_out(pick) => if pick_one(@model.lines, pick, it => it.stands or pick >= any_line)
        is some(index) {
      id = copy @ids[index]
      is_saved =
        @bench.change("ann", @now(), (db, tx) => entries.strike_out(edit db, edit tx, id, ""))
      expect is_saved == @model.strike_out(index)
    }
    :write_off(pick, other) =>
      @settle(:written_off, [Int(pick)][..] + (if other is some(it) { [Int(it)][..] } else { [] }))
    :miscount(pick, skips_one) =>
      @settle(:miscount, [Int(pick) + (if skips_one { 2 } else { 1 }), Int(pick)])
    :undo(pick) => if not @model.settlements.is_empty() {
      index = Int(pick) % @model.settlements.size
      id = copy @bench.db.settlements.all().keys()[index]
      is_saved = @bench.change("beth", @now(), (db, tx) => settling.unsettle(edit db, edit tx, id))
      expect is_saved == @model.undo(index)
    }
    :wait => @model.hour = Hour.of(@model.hour + 1) else @model.hour
    :close_february => {
      @bench.db.open_from = moment(first_of_march)
      @model.open_from = first_of_march
    }
  }
}

fn in_order(crew: Set<Worker>) -> List<Worker> { Worker.all.filter(worker => crew.has(worker)) }

fn Books.entry_for(self, jotting: Jotting) -> Entry {
  Entry {
    kind: jotting.kind,
    amount: Amount(Money.units(jotting.cents)),
    when: on_clock(jotting.at),
    on_duty: jotting.crew.map(worker => @id_of(worker)),
  }
}

fn Books.add(edit self, jotting: Jotting) {
  var id = ""
  entry = @entry_for(jotting)
  is_saved = @bench.change("ann", @now(), (db, tx) => { id = entries.add(edit db, edit tx, entry) })
  expect is_saved == @model.add(jotting)
  if is_saved { @ids.push(id) }
}

fn Books.correct(edit self, pick: u8, make_edit: fn(edit Jotting)) {
  index = pick_one(@model.lines, pick, it => it.stands or pick >= any_line) else return
  var jotting = copy @model.lines[index].jotting
  make_edit(edit jotting)
  if jotting.kind is not :count { jotting.crew = [] }
  @replace(index, jotting)
}

fn Books.replace(edit self, index: Int, jotting: Jotting) {
  var id = copy @ids[index]
  (ann, entry) = (@ann(), @entry_for(jotting))
  is_saved = @bench.change("ann", @now(), (db, tx) => {
    id = entries.correct(ann, edit db, edit tx, id, entry)
  })

  expect is_saved == @model.correct(index, jotting)
  if is_saved { @ids.push(id) }
}

fn Books.settle(edit self, way: Way, picks: [Int]) {
  untils = @stretches(0, 12).map(it => it.until)
  if untils.is_empty() { return }
  shown = @ledger_lines().filter_map(it => copy it.stretch)
  seen = Seen.of(picks.map(pick => copy shown[pick % shown.size]))
  is_saved =
    @bench.change("beth", @now(), (db, tx) => settling.settle(edit db, edit tx, way, seen, "Gone"))

  picked = picks.map(pick => untils[pick % untils.size])
  expect is_saved
    == if way is :miscount { @model.miscount(picked) } else { @model.write_off(picked) }
}

// ## What the screens are sent

fn Books.stretches(self, start: Int, end: Int) -> List<ModelStretch> {
  var found = List<ModelStretch>()
  for hour in start..end {
    if @model.stretch_until(Hour(hour)) is some(stretch) { found.push(stretch) }
  }

  found
}

fn Books.ledger_lines(self) -> List<ledger.LedgerLine> {
  week = ledger.week(@ann(), @now(), @bench.db, none) else panic("the book is open")
  week.days.reversed().flat_map(day => copy day.lines)
}

type Verdict = (LocalTime, LocalTime, Int, Int, Text)

fn settled_as(stretch: ModelStretch) -> Text {
  if stretch.miscounted > 0 { "Miscount" } else if stretch.is_settled { "Written off" } else { "" }
}

fn verdict_of(stretch: ShownStretch) -> Verdict {
  (
    stretch.since,
    stretch.until,
    stretch.first_difference,
    stretch.difference,
    Text(stretch.settled?.way.label else ""),
  )
}

fn model_verdict(stretch: ModelStretch) -> Verdict {
  (
    on_clock(stretch.since),
    on_clock(stretch.until),
    stretch.was,
    stretch.difference,
    settled_as(stretch),
  )
}

fn Books.compare_figures(self, figures: Figures, start: Int, end: Int) {
  stretches = @stretches(start, end)
  (short, over) =
    (stretches.filter(it => it.difference < 0), stretches.filter(it => it.difference > 0))
  expect figures.short == short.sum(it => -it.difference)
  expect figures.over == over.sum(it => it.difference)
  expect figures.gaps.map(verdict_of)
    == (short + over).sorted_by(it => it.difference).map(model_verdict)

  expect (figures.short_split, figures.over_split) == (split_of(short), split_of(over))

  // A miscount takes no more off the shortages than it takes off the surpluses.
  expect figures.short_split.miscounted == figures.over_split.miscounted

  shrunk = stretches.filter(it => it.was < 0 and it.was < it.difference)
  expect figures.explained == shrunk.sum(it => min(it.difference, 0) - it.was)

  lines = @model.standing().filter(it => start <= it.at < end)
  expect [figures.takings, figures.float_added, figures.banked]
    == [Kind.takings, :float_added, :banked].map(kind => total_of(lines, kind))
  expect figures.paid_out == lines.filter(it => it.kind is :payout(_)).sum(it => Int(it.cents))
  for category in Category.all {
    spent = figures.spending.filter(it => it.category == category)
    expect spent.sum(it => it.cents) == total_of(lines, :payout(category))
  }
}

fn split_of(stretches: [ModelStretch]) -> Split {
  settled = stretches.filter(it => it.is_settled)
  Split {
    miscounted: settled.sum(it => it.miscounted),
    written_off: settled.sum(it => it.difference.abs() - it.miscounted),
    unexplained: stretches.filter(it => not it.is_settled).sum(it => it.difference.abs()),
  }
}

fn total_of(lines: [Jotting], kind: Kind) -> Int {
  lines.filter(it => it.kind == kind).sum(it => Int(it.cents))
}

fn Books.compare_summary(self) {
  shown = summary.current(@ann(), @bench.db) else panic("the book is open")
  expect shown.drawer.map(it => (it.held, it.counted, it.counted_at))
    == @model.count_before(12).map(it => (@model.held_before(12), Int(it.cents), on_clock(it.at)))
  @compare_figures(shown.figures, @model.open_from, 12)
}

fn Books.compare_ledger(self) {
  lines = @ledger_lines()
  expect lines.filter_map(it => it.stretch.map(verdict_of)) == @stretches(0, 12).map(model_verdict)

  // Every line that was ever written is there, once, as it was written.
  expect lines.size == @ids.size
  for i, written in @model.lines {
    line = lines.first_where(it => it.id == @ids[i]) else panic("a line is missing")
    expect (line.at, line.kind, line.amount.units, line.struck is none)
      == (
        on_clock(written.jotting.at),
        written.jotting.kind,
        Int(written.jotting.cents),
        written.stands,
      )
    expect (line.on_duty is none) == (line.kind is not :count)
    expect (line.on_duty else []).map(it => it.name.lower_ascii())
      == written.jotting.crew.map(worker => Text(worker.name))
  }
}

// The running sum is shown from the first count on. Lines of one hour may come in any order, so
// this reads the last of each.
fn Books.compare_running_sums(self) {
  week = ledger.week(@ann(), @now(), @bench.db, none) else panic("the book is open")
  expect week.days.map(day => day.brought_forward) == [@known_before(first_of_march), none]
  lines = week.days.reversed().flat_map(day => copy day.lines)
  expect lines.all(it => it.struck is none or it.held is none)
  for hour in 0..12 {
    in_hour = lines.filter(it => it.struck is none and it.at == on_clock(hour))
    if in_hour.last() is some(last) { expect last.held == @known_before(hour + 1) }
    is_counted = @known_before(hour) is not none
    expect in_hour.all(it => (it.held is not none) == (is_counted or it.kind is :count))
  }
}

fn Books.known_before(self, hour: Int) -> Int? {
  if @model.count_before(hour) is none { none } else { @model.held_before(hour) }
}

fn Books.compare_outlook(self, hour: Int) {
  shown = outlook.at(@ann(), @now(), @bench.db, on_clock(hour))
  is_shown = @model.open_from <= hour <= @model.hour and @model.count_before(hour) is not none
  expect (shown is not none) == is_shown
  found = shown else return
  is_taken = @model.count_before(hour + 1)?.at == hour
  expect found.for_count
    == if is_taken { :minute_taken } else { :expects(@model.held_before(hour + 1)) }
  expect found.held_now == @model.held_before(12)
  expect found.stretch.map(verdict_of)
    == @stretches(hour, 12).first_where(it => it.since < hour).map(model_verdict)
}

// The form says that a line changes either its stretch or the drawer, so this writes one to see.
fn Books.try_outlook(self, hour: Hour) {
  said = outlook.at(@ann(), @now(), @bench.db, on_clock(hour)) else return
  var after = copy self
  after.add(Jotting { at: hour, kind: :payout(:milk), cents: 7 })
  held = summary.current(@ann(), after.bench.db)?.drawer?.held
  stretch = said.stretch else {
    expect held == said.held_now - 7
    return
  }

  expect held == said.held_now
  expect after.stretches(0, 12).first_where(it => on_clock(it.until) == stretch.until)?.difference
    == stretch.difference + 7
}

fn Books.report(self, month: YearMonth) -> duty.DutyReport {
  duty.report_on(@bench.db, @ann(), months.read(@bench.db, Calendar(wren), month))
}

fn Books.compare_month(self, month: YearMonth, start: Int, end: Int) {
  shown = months.statement(@ann(), @now(), @bench.db, month)
  Figures { takings, float_added, paid_out, banked, short, over, .. } = shown.figures
  @compare_figures(shown.figures, start, end)
  expect (shown.brought_forward, shown.carried_forward)
    == (@known_before(start), @known_before(end))
  expect shown.opening_float == @model.opening_float(start, end)
  if shown.carried_forward is some(left) {
    expect left - (shown.brought_forward else 0)
      == (shown.opening_float else 0) + takings + float_added - paid_out - banked - short + over
  }

  duty.DutyReport { totals, changed_by, .. } = @report(month)
  expect totals.sum(it => it.share) == short - shown.figures.short_split.miscounted
  expect totals.map(it => it.share) == totals.map(it => it.share).sorted().reversed()
  stretches = @stretches(start, end)
  expect changed_by.values().map(names => names.join(" "))
    == stretches.map(it => Text(if it.is_changed { "Ann" } else { "" }))
  compare_total(totals, :nobody, stretches.filter(it => it.crew.is_empty()))
  for worker in Worker.all {
    compare_total(totals, :person(id: @id_of(worker)), stretches.filter(it => it.crew.has(worker)))
  }
}

fn Books.settlements(self, month: YearMonth) -> List<Settlement> {
  settling.in_month(@bench.db, Calendar(wren), month).map(it => copy it.1)
}

fn Books.compare_settlements(self, month: YearMonth, start: Int, end: Int) {
  in_month = @model.settlements.filter(it => it.covers.all(one => start <= one.until < end))
  expected = in_month.sorted_by(it => it.covers.map(one => one.until).max() else 0)
  made = @settlements(month)
  expect made.map(it => it.terms.spans().map(span => (span.until, span.difference)))
    == expected.map(it => it.covers.map(one => (moment(one.until), one.difference)))
  expect made.map(it => (it.stands(), it.ended is some(:lapsed(_))))
    == expected.map(it => (it.fate is :stands, it.fate is :lapsed))
}

// Each row's cells from "Settled" on, for the counts that end a stretch. The others have none.
fn Books.endings(self, reader: User, month: YearMonth) -> List<Text> {
  rows = sheet_rows(spreadsheet.of_month(reader, @now(), @bench.db, month))
  expect rows.all(row => row.ends_a_stretch() or row.ending() == "||")
  rows.filter(row => row.ends_a_stretch()).map(row => row.ending())
}

fn on_duty_in(stretch: ModelStretch) -> Text {
  if stretch.crew.is_empty() { return "Nobody named" }
  stretch.crew.map(worker => Text(["Ann", "Bo", "Cy"][Int(worker)])).join("; ")
}

// Ann made every count, and Bo made none. Neither is a bookkeeper, so neither gets a note.
fn Books.compare_spreadsheet(self, month: YearMonth, start: Int, end: Int) {
  stretches = @stretches(start, end)
  expect @endings(@ann(), month) == stretches.map(it => "{settled_as(it)}|{on_duty_in(it)}|")
  expect @endings(@bench.user("bo"), month) == stretches.map(it => "{settled_as(it)}||")
}

fn Books.compare_last_hours(self) {
  shown = months.statement(@ann(), @now(), @bench.db, february).last_hours
  last_count = if @model.open_from == 0 { @model.count_before(first_of_march) } else { none }
  stretch = @stretches(first_of_march, 12).first_where(it => it.since < first_of_march)
  match shown {
    none => expect last_count is none or stretch?.difference == 0
    some(:uncounted(since)) =>
      expect stretch is none and last_count.map(it => on_clock(it.at)) == since
    some(:unbalanced(gap)) => {
      expect last_count is not none and gap.difference != 0
      expect stretch.map(model_verdict) == verdict_of(gap)
    }
  }

  expect months.statement(@ann(), @now(), @bench.db, march).last_hours is none
}

fn compare_total(totals: [duty.DutyTotal], worker: crews.Worker, worked: [ModelStretch]) {
  total = totals.first_where(it => it.worker == worker)
  expect (total is none) == worked.is_empty()
  shown = total else return
  short = worked.filter(it => -it.difference > it.miscounted)
  expect (shown.stretches, shown.short_stretches) == (worked.size, short.size)
  expect shown.short == short.sum(it => -it.difference - it.miscounted)
  expect shown.over == worked.sum(it => max(0, it.difference - it.miscounted))

  // An odd cent may go to any of the crew.
  expect short.sum(it => (-it.difference - it.miscounted) / max(1, it.crew.size))
    <= shown.share
    <= short.sum(it => (-it.difference - it.miscounted).ceil_div(max(1, it.crew.size)))
}

// ## The tests

// Generated lists are often short, so the book begins with three shifts and some lines in them.
const first_steps: List<Step> = [
  :count(1, 100, Set()), :add(2, :takings, 50), :count(4, 130, Set.of([Worker.ann])),
  :count(6, 120, Set.of([Worker.bo])), :add(7, :banked, 20), :count(8, 90, Set.of([Worker.cy])),
  :add(3, :payout(:milk), 8),
]

// These write off February's stretch, and settle the last two of March's as a miscount.
const settling_steps: List<Step> = [
  :count(9, 105, Set.of([Worker.ann, :bo])),
  :write_off(0, none),
  :miscount(2, skips_one: false),
]

type Beginning = blank | counted | settled

test "every figure agrees with a plain book, whatever is written, corrected, struck out or settled" (
  steps: List<Step>,
  beginning: Beginning,
) {
  var books = Books { bench: Bench() }
  all_steps = match beginning {
    :blank => steps
    :counted => first_steps + steps
    :settled => first_steps + settling_steps + steps
  }

  for step in all_steps {
    books.take_step(step)
    books.compare_summary()
    books.compare_ledger()
    books.compare_month(february, 0, first_of_march)
    books.compare_month(march, first_of_march, 12)
    books.compare_settlements(february, 0, first_of_march)
    books.compare_settlements(march, first_of_march, 12)
    books.compare_spreadsheet(february, 0, first_of_march)
    books.compare_spreadsheet(march, first_of_march, 12)
    books.compare_last_hours()
  }

  books.compare_running_sums()
  for hour in 0..12 {
    books.compare_outlook(hour)
    books.try_outlook(Hour(hour))
  }
}

test "wherever a count was dated by mistake, the totals end up as if it never had been" (
  earlier: List<Step>,
  wrong_hours: List<Hour>,
  right_hour: Hour,
  crew: Set<Worker>,
  later_counts: List<(Hour, u8, Set<Worker>)>,
) {
  var careful = Books { bench: Bench() }
  for step in first_steps + earlier { careful.take_step(step) }
  var careless = copy careful
  count = Jotting { at: right_hour, kind: :count, cents: 100, crew: in_order(crew) }
  careful.add(count)
  if careful.ids.size == careless.ids.size { return }  // No count can be dated then.

  for at in wrong_hours + [right_hour] {
    if careless.ids.size < careful.ids.size {
      careless.add(Jotting { ..count, at })
    } else {
      careless.replace(careless.ids.size - 1, Jotting { ..count, at })
    }
  }

  // A count that splits a settled stretch makes it lapse for good, even if it was dated by mistake.
  for i, made in careless.model.settlements {
    if made.fate is :lapsed { careful.take_step(:undo(u8(i))) }
  }

  for step in [Step.wait, :wait] + later_counts.map(it => Step.count(it.0, it.1, it.2)) {
    careful.take_step(step)
    careless.take_step(step)
  }

  for month in [february, march] {
    expect careless.report(month).totals == careful.report(month).totals
  }
}

// All that anyone is shown of February, whose only day in this book is its last.
fn Books.all_of_february(
  self,
) -> (months.Statement, duty.DutyReport, Text, List<ledger.Day>, List<Settlement>) {
  (
    months.statement(@ann(), @now(), @bench.db, february),
    @report(february),
    spreadsheet.of_month(@ann(), @now(), @bench.db, february),
    ledger.week(@ann(), @now(), @bench.db, wren.first_day)?.days else [],
    @settlements(february),
  )
}

test "nothing that's done later changes what a closed month shows" (
  earlier: List<Step>,
  later: List<Step>,
  is_settled: Bool,
) {
  var books = Books { bench: Bench() }
  for step in first_steps + (if is_settled { settling_steps } else { [] }) + earlier {
    books.take_step(step)
  }

  books.take_step(:close_february)
  closed = books.all_of_february()
  for step in later {
    books.take_step(step)
    expect books.all_of_february() == closed
  }
}
