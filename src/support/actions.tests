// What people do and look up, by calling the server as their page would.
import calls { Seen }
import time { YearMonth }
import server/scenarios { TestClient }
import ../../share/kinds { Kind, Note }
import ../../share/money { Amount, Cents }
import ../../share/remark { Remark }
import ../../share/ways { Way }
import ../book { Cover }
import ../closing { Revision }
import ../duty
import ../entries { Entry }
import ../ledger { Week }
import ../months
import ../questions
import ../sample
import ../settling { Record }
import ../shown_stretch { ShownStretch }
import ./accounts { signed_in }
import ./dates { date, february, local }

// ## Opening and closing

pub fn cover(zone: Str, first_day: Str) -> Cover {
  Cover { cafe: "The Wren", currency: :pound, zone, first_day: date(first_day) }
}

// Has Beth open the book, and returns her.
pub fn open_book(zone: Str = "UTC", first_day: Str = "2027-02-01") -> TestClient {
  beth = signed_in("beth")
  beth.send(Server.book.open("Beth", cover(zone, first_day)))
  beth
}

pub fn load_sample() -> TestClient {
  beth = signed_in("beth")
  beth.send(Server.sample.load("UTC", "sample-password"))
  beth
}

pub fn revision_of(who: TestClient, month: YearMonth) -> Seen<Revision> {
  Seen.of(who.send(Server.months.statement(month)).revision)
}

pub fn close_month(who: TestClient, month: YearMonth) {
  who.send(Server.closing.close(revision_of(who, month)))
}

// ## Lines

pub fn dated(when: Str, kind: Kind, amount: Amount, note: Note = "") -> Entry {
  Entry { kind, amount, note, when: local(when) }
}

// Has someone add a line, and returns its id.
pub fn enter(who: TestClient, when: Str, kind: Kind, amount: Amount, note: Note = "") -> Text {
  who.send(Server.entries.add(dated(when, kind, amount, note)))
}

pub fn count(who: TestClient, when: Str, amount: Amount, on_duty: List<Text>) -> Text {
  who.send(Server.entries.add(Entry { ..dated(when, :count, amount), on_duty }))
}

// ## Stretches

// The stretches that these counts end, as someone sees them now.
pub fn seen(who: TestClient, count_ids: [Text]) -> Seen<List<ShownStretch>> {
  week: Week = who.send(Server.ledger.week(none)) else panic("the book is open")
  shown = week.days.flat_map(day => day.lines.filter_map(line => copy line.stretch))
  Seen.of(count_ids.map(id => copy (shown.first_where(it => it.id == id) else panic("no stretch"))))
}

pub fn shares(beth: TestClient) -> List<(Text, Cents)> {
  beth.send(Server.duty.report(february)).totals.map(it => (copy it.name, it.share))
}

// Asks about the stretch that a count ends, and returns the question's id.
pub fn ask_about(who: TestClient, count_id: Text, person_id: Text, text: Remark) -> Text {
  who.send(Server.questions.ask(seen(who, [count_id]), person_id, text))
}

// Settles the stretches that these counts end.
pub fn settle_as(who: TestClient, way: Way, count_ids: [Text], note: Remark = "Wrong change") {
  gaps = seen(who, count_ids)
  match way {
    :written_off => who.send(Server.settling.write_off(gaps, note))
    :miscount => who.send(Server.settling.miscount(gaps, note))
  }
}

pub fn records(who: TestClient) -> List<Record> { who.send(Server.settling.of_month(february)) }

// What has become of each of February's settlements.
pub fn fates(who: TestClient) -> List<Text> {
  records(who).map(it => match it.fate {
    :stands => Text("stands")
    :lapsed(_) => "lapsed"
    :undone(by, _) => "undone by {by}"
  })
}
