import test_tabs
import server/scenarios
import ./entries { enter }
import ./ledger { tuesday }
import ./main { play }

test "a month downloads as a spreadsheet, in which a note can't run as a formula"
    with scenarios, test_tabs {
  play(() => {
    cafe = tuesday()
    cafe.bo.send(Server.entries.strike_out(enter(cafe.bo, "02-25 09:05", :takings, 7, "=1+1"), ""))
    _ = enter(cafe.bo, "03-01 08:00", :takings, 7)
    tab = cafe.bo.open_tab("/months/2027-02")
    tab.click("Download CSV")
    file = copy tab.downloads()[0]
    expect file.name == "cash-book-2027-02.csv"
    expect csv.rows(file.text(), ',').map(row => row.join("|")) == [
      "Date|Time|Kind|For|Note|By|In or out|Counted|Over or short|Struck out|Struck out by|Settled",
      "2027-02-23|08:00|Count|||Ann||100.00||||",
      "2027-02-23|11:00|Takings||Morning|Ann|60.00|||||",
      "2027-02-23|11:30|Payout|Cleaning and windows|Windows|Ann|-10.00|||||",
      "2027-02-23|13:00|Count|||Ann||150.00|0.00|||",
      "2027-02-23|16:00|Banked|||Bo|-30.00|||||",
      "2027-02-23|17:00|Count|||Bo||108.00|-12.00|||",
      "2027-02-24|08:00|Count|||Bo||109.00|1.00|||",
      "2027-02-24|09:00|Float added|||Beth|20.00|||||",
      "2027-02-25|09:05|Takings||'=1+1|Bo||||7.00|Bo|",
    ]
  })
}
