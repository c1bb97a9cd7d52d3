// A month's lines as CSV, for the bookkeeper's own accounts. Staff can download it too, so it has
// only the names on duty and the settlements' notes that the reader may see.
import csv
import time { YearMonth }
import unicode
import extra/text_order
import server/backend { Now, User }
import ../share/money { Cents, Money }
import ../share/remark { Remark }
import ./access
import ./account
import ./calendar { Calendar }
import ./crews { OnDuty }
import ./months
import ./state { State }
import ./stretches { Row }

const headings: List<Text> = [
  "Date", "Time", "Kind", "For", "Note", "By", "In or out", "Counted", "Over or short",
  "Struck out", "Struck out by", "Settled", "On duty", "Why settled",
]

export query of_month(user: User, now: Now, db: State, month: YearMonth) -> Text {
  calendar = months.calendar_with(db, month, now)

  // The proof in privacy.stet can follow what a `map` reads of the private rows, but not a loop.
  as_csv(months.read(db, calendar, month).rows.map(row => cells(db, user, calendar, row)))
}

fn as_csv(rows: [List<Text>]) -> Text {
  var sheet = csv.Writer.for_people(',')
  sheet.write_row(headings)
  for row in rows { sheet.write_row(row) }

  // Excel needs this mark to read the text as UTF-8.
  "\u{feff}{sheet.take_text()}"
}

// A line that's struck out has its amount under "Struck out" alone, so that the rest add up.
fn cells(db: State, user: User, calendar: Calendar, row: Row) -> List<Text> {
  line = row.line
  at = calendar.local(line.at)
  [
    "{at.date}",
    "{at.time.hour.zero_pad(2)}:{at.time.minute.zero_pad(2)}",
    line.kind.label(),
    if line.kind is :payout(category) { category.label } else { "" },
    line.note,
    account.name_of(db, line.author_id),
    sum_if(line.flow() != 0, line.flow()),
    sum_if(line.is_standing_count(), line.amount.units),
    if row.stretch is some(stretch) { as_sum(stretch.difference) } else { "" },
    sum_if(not line.stands(), line.amount.units),
    if line.struck_by() is some(id) { account.name_of(db, id) } else { "" },
    row.stretch?.settled?.way.label else "",
    if row.stretch is some(stretch) {
      names_cell(db, crews.on_duty(db, user, stretch))
    } else {
      ""
    },
    why_settled(db, user, row) else "",
  ]
}

// It's empty unless the reader may see every name, since a part of the list would pass for the
// whole.
fn names_cell(db: State, on_duty: OnDuty) -> Text {
  if not on_duty.is_complete { return "" }
  names = on_duty.workers.map(worker => worker.called(db))

  // A deleted invitation frees its name, so two accounts can have had the same one.
  by_key = Map.of(names, name => (unicode.name_key(name), copy name))
  by_key.values().sorted_by(it => text_order.sort_key(it)).join("; ")
}

fn why_settled(db: State, user: User, row: Row) -> Remark? {
  if row.stretch?.settled is none { return none }
  (id, _) = db.settlements.find(it => it.counts, row.line.id) else panic("it's settled")
  access.settlement_note(db, user, id)
}

fn sum_if(applies: Bool, cents: Cents) -> Text {
  if applies { as_sum(cents) } else { "" }
}

fn as_sum(cents: Cents) -> Text { Money.units(cents).text() }
