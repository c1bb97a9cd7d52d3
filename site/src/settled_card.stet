// A month's settlements. Everyone sees the stretches that are settled, and a bookkeeper also has
// the records, with their notes.
import widgets/dialog
import ../../share/money { Currency }
import ../../src/settling { Record }
import ../../src/shown_stretch { ShownStretch }
import ./stretch_views { SpanLine, Stamp, StretchLink }
import ./wording

pub view SettledCard(
  gaps: List<ShownStretch>,
  records: List<Record>,
  is_closed: Bool,
  currency: Currency,
) {
  live standing = by_count(records)

  <div class="card records" id="settled">
    <h2>"Settled"</h2>
    <ul>
      // In the book's order, a miscount's two stretches are together.
      for gap in gaps.sorted_by(it => (it.until.date, it.until.time)) {
        settled = gap.settled else continue
        <li>
          <div class="stretch">
            <div><StretchLink stretch={gap}/></div><Stamp stretch={gap} currency={currency}/>
          </div>
          <p class="how">
            {wording.settled(settled.way, settled.by)}
            if settled.way is :miscount {
              ": {wording.miscount(currency, settled.miscounted, gap.difference.abs() - settled.miscounted)}"
            }
          </p>
          if @standing.get(gap.id) is some(record) {
            <p class="remark">{record.note}</p>
            <div class="stretch">
              <small>{wording.day_and_clock(record.at)}</small>
              if not is_closed {
                <button
                  class="small end"
                  aria-label="Undo the settlement of {wording.times(gap)}"
                  on.click={await undo(record)}
                >
                  "Undo…"
                </button>
              }
            </div>
          }
        </li>
      }
    </ul>
  </div>
}

// Those that stand, by the count that ends each of their stretches.
fn by_count(records: [Record]) -> Map<Text, Record> {
  var standing = Map<Text, Record>()
  for record in records.filter(it => it.fate is :stands) {
    for gap in record.gaps { standing[gap.id] = record }
  }

  standing
}

fn undo(take record: Record) {
  which = if record.way is :miscount { "Both of its stretches" } else { "Its stretch" }
  detail = "{which} will be unexplained again. Bookkeepers will still see it, with its note."
  if await dialog.confirm("Undo this settlement?", detail: detail, accept: "Undo it") {
    await Server.settling.undo(record.id)
  }
}

pub view EndedCard(records: List<Record>, currency: Currency) {
  <div class="card records" id="ended">
    <h2>"Lapsed or undone"</h2>
    <small>
      "Only bookkeepers see these. One lapses when a stretch's amount or counts change."
    </small>
    <ul>
      for record in records {
        <li>
          for gap in record.gaps { <SpanLine span={gap} currency={currency}/> }
          <p>"{wording.settled(record.way, record.by)} on {wording.day_and_clock(record.at)}"</p>
          <p class="remark">{record.note}</p>
          match record.fate {
            :stands => {}
            :lapsed(at) => <small>"Lapsed on {wording.day_and_clock(at)}"</small>
            :undone(by, at) => <small>"Undone by {by} on {wording.day_and_clock(at)}"</small>
          }
        </li>
      }
    </ul>
  </div>
}
