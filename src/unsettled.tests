import server/scenarios { TestClient }
import ./ledger { Week }

// The stretches that these counts end, as someone sees them now.
pub fn seen(who: TestClient, count_ids: [Text]) -> Seen<List<Gap>> {
  week: Week = who.send(Server.ledger.week(none)) else panic("the book is open")
  gaps = week.days.flat_map(day => day.lines.filter_map(line => copy line.gap))
  Seen.of(count_ids.map(id => copy (gaps.first_where(it => it.id == id) else panic("no stretch"))))
}
