// Reads the spreadsheet back.
import csv
import time { YearMonth }
import server/scenarios { TestClient }
import ../spreadsheet
import ./dates { february }

pub data SheetRow { cells: Map<Text, Text> }

// The rows under the headings.
pub fn sheet_rows(sheet: Str) -> List<SheetRow> {
  rows = csv.rows(sheet, ',')
  expect rows.all(row => row.size == 14)
  rows[1..].map(row => {
    var cells = Map<Text, Text>()
    for i, heading in rows[0] { cells[heading] = row[i] }
    SheetRow { cells }
  })
}

pub fn downloaded(who: TestClient, month: YearMonth = february) -> List<SheetRow> {
  sheet_rows(who.send(Server.spreadsheet.of_month(month)))
}

pub fn SheetRow.under(self, heading: Str) -> Text {
  @cells.get(heading) else panic("there's no such column")
}

// The cells under these headings, with "|" between them.
pub fn SheetRow.joined(self, headings: [Str]) -> Text {
  headings.map(heading => @under(heading)).join("|")
}

pub fn SheetRow.ends_a_stretch(self) -> Bool { @under("Over or short") != "" }

pub fn SheetRow.ending(self) -> Text { @joined(["Settled", "On duty", "Why settled"]) }

// The cells that are the same whoever downloads it.
pub fn SheetRow.common_cells(self) -> Map<Text, Text> {
  var common = copy @cells
  common.retain((heading, _) => heading != "On duty" and heading != "Why settled")
  common
}
