import test_tabs
import server/scenarios { TestClient }
import ./book { open_book }
import ./duty { count }
import ./entries { Entry, dated, enter }
import ./ledger { tuesday }
import ./main { play }
import ./months { february }
import ./people { invited }
import ./state { Name }

with scenarios

test "a month downloads as a spreadsheet, in which a note can't run as a formula" with test_tabs {
  play(() => {
    cafe = tuesday()
    cafe.bo.send(Server.entries.strike_out(enter(cafe.bo, "02-25 09:05", :takings, 7, "=1+1"), ""))
    _ = enter(cafe.bo, "03-01 08:00", :takings, 7)
    tab = cafe.bo.open_tab("/months/2027-02")
    tab.click("Download CSV")
    file = copy tab.downloads()[0]
    expect file.name == "cash-book-2027-02.csv"
    expect csv.rows(file.text(), ',').map(row => row.join("|")) == [
      "Date|Time|Kind|For|Note|By|In or out|Counted|Over or short|Struck out|Struck out by|Settled|On duty",
      "2027-02-23|08:00|Count|||Ann||100.00|||||",
      "2027-02-23|11:00|Takings||Morning|Ann|60.00||||||",
      "2027-02-23|11:30|Payout|Cleaning and windows|Windows|Ann|-10.00||||||",
      "2027-02-23|13:00|Count|||Ann||150.00|0.00||||",
      "2027-02-23|16:00|Banked|||Bo|-30.00||||||",
      "2027-02-23|17:00|Count|||Bo||108.00|-12.00||||Nobody named",
      "2027-02-24|08:00|Count|||Bo||109.00|1.00||||Nobody named",
      "2027-02-24|09:00|Float added|||Beth|20.00||||||",
      "2027-02-25|09:05|Takings||'=1+1|Bo||||7.00|Bo||",
    ]
  })
}

// The rows under the headings, read back as CSV.
fn downloaded(who: TestClient, month: YearMonth = february) -> List<List<Text>> {
  rows = csv.rows(who.send(Server.spreadsheet.of_month(month)), ',')
  expect rows.all(row => row.size == 13)
  rows[1..]
}

fn on_duty(who: TestClient) -> List<Text> { downloaded(who).map(row => copy row[12]) }

// `short_id` is that of the count at 13:00.
data Day { beth: TestClient, ann: TestClient, bo: TestClient, short_id: Text }

// Ann opens, and Bo finds the drawer £10 short at 13:00, and no shorter at 17:00.
fn short_at_one() -> Day {
  (beth, (bo, bo_id), (ann, ann_id)) = (open_book(), invited("Bo"), invited("Ann"))
  _ = count(ann, "02-23 08:00", 100, [ann_id])
  _ = enter(ann, "02-23 09:00", :payout(:milk), 5)
  short_id = count(bo, "02-23 13:00", 85, [bo_id, ann_id])
  _ = count(bo, "02-23 17:00", 85, [])
  Day { beth, ann, bo, short_id }
}

test "each count that ends a stretch says who was on duty, even if it balances" {
  play(() => {
    expect on_duty(short_at_one().beth) == ["", "", "Ann; Bo", "Nobody named"]
  })
}

test "staff get the same sheet, but aren't told who was on duty at someone else's count" {
  play(() => {
    Day { beth, ann, bo, .. } = short_at_one()
    expect on_duty(ann) == ["", "", "", ""]
    expect on_duty(bo) == ["", "", "Ann; Bo", "Nobody named"]
    expect downloaded(ann).map(row => row[..12].join("|"))
      == downloaded(beth).map(row => row[..12].join("|"))
  })
}

test "a struck-out count leaves its names on the stretch, and a corrected one doesn't" {
  play(() => {
    (beth, (ann, ann_id), (bo, bo_id)) = (open_book(), invited("Ann"), invited("Bo"))
    _ = count(ann, "02-23 08:00", 100, [])
    anns = count(ann, "02-23 13:00", 90, [ann_id])
    _ = count(bo, "02-23 17:00", 90, [bo_id])
    if each(true, false) {
      ann.send(Server.entries.strike_out(anns, ""))
      expect on_duty(beth) == ["", "", "Ann; Bo"] and downloaded(beth)[2][8] == "-10.00"

      // Each may see only their own count's names, and "Bo" alone would be wrong.
      expect on_duty(ann) == ["", "", ""] and on_duty(bo) == ["", "", ""]
    } else {
      corrected = Entry { ..dated("02-23 13:00", :count, 90), on_duty: [bo_id] }
      _ = ann.send(Server.entries.correct(anns, corrected))
      expect on_duty(beth) == ["", "", "Bo", "Bo"]
      expect on_duty(ann) == ["", "", "Bo", ""] and on_duty(bo) == ["", "", "", "Bo"]
    }
  })
}

// Invites someone who never signs in, and returns their id.
fn named(beth: TestClient, name: Name, email: Text) -> Text {
  beth.send(Server.people.invite(name, email, :staff))
  beth.send(Server.people.list()).first_where(it => it.email == email)?.id else panic("not listed")
}

test "a name comes once, even if two accounts have had it" {
  play(() => {
    beth = open_book()
    mistyped = named(beth, "Cy", "cy@exmaple.com")
    _ = count(beth, "02-23 08:00", 100, [])
    struck = count(beth, "02-23 13:00", 90, [mistyped])
    beth.send(Server.people.withdraw(mistyped))
    name: Name = each("Cy", "CY")
    _ = count(beth, "02-23 17:00", 90, [named(beth, name, "cy@example.com")])
    beth.send(Server.entries.strike_out(struck, ""))
    expect on_duty(beth) == ["", "", name]
  })
}

test "names stay in their cell, in alphabetical order, and can't run as a formula" {
  play(() => {
    beth = open_book()
    names: List<Name> = ["Zoe", "Émile", "dee \"D\", Jr", "=1+1"]
    ids = names.map(name => named(beth, name, "{name.size}@example.com"))
    _ = count(beth, "02-23 08:00", 100, [])
    _ = count(beth, "02-23 13:00", 90, ids)
    expect on_duty(beth) == ["", "'=1+1; dee \"D\", Jr; Émile; Zoe"]
  })
}
