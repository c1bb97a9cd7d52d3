// A bookkeeper striking out the lines of someone whose account is disabled.
import test_tabs { css }
import time { YearMonth }
import server/scenarios { TestClient, becomes_true, kill, start }
import ./duty
import ./entries
import ./main { play }
import ./people
import ./support/accounts { invited, signed_in }
import ./support/actions { close_month, count, dated, enter, open_book }
import ./support/dates { february, march }
import ./support/downloads { downloaded }
import ./support/screens { on_tuesday }

with scenarios

fn by_and_struck_by(who: TestClient, month: YearMonth) -> List<Text> {
  downloaded(who, month).map(row => row.joined(["By", "Struck out by"]))
}

test "a bookkeeper strikes out a leaver's slip, in her own name and with a reason" with test_tabs {
  play(() => {
    (beth, (ann, ann_id), (cy, cy_id)) = (open_book(), invited("Ann"), invited("Cy"))
    _ = count(ann, "02-23 08:00", 100, [])
    slip = count(cy, "02-23 13:00", 1_000, [cy_id])
    anns = count(ann, "02-23 17:00", 100, [ann_id])
    striking = Server.entries.strike_out(slip, "Typed 1,000 for 100")
    expect beth.send(striking) fails e and e.kind is :forbidden

    beth.send(Server.people.set_disabled(cy_id, true))
    expect ann.send(striking) fails e and e.kind is :forbidden
    expect beth.send(Server.entries.strike_out(anns, "Why not")) fails e and e.kind is :forbidden
    expect beth.send(Server.entries.correct(slip, dated("02-23 13:00", :count, 100))) fails e
      and e.kind is :forbidden
    expect beth.send(Server.entries.strike_out(slip, each("", "   ", "\u{a0}"))) fails e
      and e.message == "Say why you're striking out their line."

    beth.send(striking)
    tab = ann.open_tab("/")
    expect on_tuesday(tab, ".stamp") == ["balanced"]
    expect on_tuesday(tab, "del") == ["Count", "£1,000.00"]
    expect on_tuesday(tab, "small")[1]
      == "Cy · entered Mon Mar 1, 9:00 AM · struck out by Beth, Mon Mar 1, 9:00 AM: Typed 1,000 for 100"
    expect beth.send(Server.duty.report(february)).crews.values() == [["Ann", "Cy"]]
    expect by_and_struck_by(ann, february) == ["Ann|", "Cy|Beth", "Ann|"]
  })
}

test "she can only while the account is disabled and the month is open, and it isn't undone" {
  play(() => {
    (beth, (cy, cy_id)) = (open_book(), invited("Cy"))
    ids = ["02-23 09:00", "03-01 07:00", "03-01 08:00"].map(
      when => enter(cy, when, :payout(:milk), 3)
    )
    close_month(beth, february)
    beth.send(Server.people.set_disabled(cy_id, true))
    expect beth.send(Server.entries.strike_out(ids[0], "No receipt")) fails e
      and e.message.starts_with("That month has been closed")
    beth.send(Server.entries.strike_out(ids[1], "No receipt"))
    expect beth.send(Server.entries.strike_out(ids[1], "Again")) fails e
      and e.message.contains("already been corrected or struck out")

    beth.send(Server.people.set_disabled(cy_id, false))
    kill()
    start([])
    expect beth.send(Server.entries.strike_out(ids[2], "No receipt")) fails e
      and e.kind is :forbidden
    signed_in("Cy").send(Server.entries.strike_out(ids[2], ""))
    expect by_and_struck_by(beth, february) == ["Cy|"]
    expect by_and_struck_by(beth, march) == ["Cy|Beth", "Cy|Cy"]
  })
}

test "the ledger offers her a leaver's open lines to strike out, and none to correct"
    with test_tabs {
  play(() => {
    (beth, (ann, _), (cy, cy_id)) = (open_book(), invited("Ann"), invited("Cy"))
    for when in ["02-28 23:59", "03-01 00:00", "03-01 08:00"] { _ = enter(cy, when, :takings, 5) }
    _ = enter(ann, "03-01 08:30", :takings, 7)
    close_month(beth, february)
    (tab, menus) = (beth.open_tab("/"), css(".more button"))
    expect tab.count(menus) == 0
    beth.send(Server.people.set_disabled(cy_id, true))
    expect becomes_true(5s, () => tab.count(menus) == 2)
    expect ann.open_tab("/").count(menus) == 1  // That is her own line.

    tab.click("Change Takings, £5.00, Mon Mar 1, 8:00 AM")
    expect not tab.is_visible("Correct…")
    tab.click("Strike out…")
    tab.click("Strike it out")
    expect tab.is_visible("Say why you're striking out their line.")
    tab.type("Why", "Entered twice")
    tab.click("Strike it out")
    expect tab.has_text(css("#day-2027-03-01"), "struck out by Beth, 9:00 AM: Entered twice")
    expect tab.count(menus) == 1 and tab.count(css("dialog")) == 0

    beth.send(Server.people.set_disabled(cy_id, false))
    expect becomes_true(5s, () => tab.count(menus) == 0)
  })
}

test "it offers them in an earlier week too, from its first minute to its last" with test_tabs {
  play(() => {
    (beth, (cy, cy_id)) = (open_book(), invited("Cy"))
    for when in ["02-16 00:00", "02-22 23:59"] { _ = enter(cy, when, :takings, 5) }
    beth.send(Server.people.set_disabled(cy_id, true))
    tab = beth.open_tab("/")
    tab.click("Earlier")
    expect tab.count(css(".more button")) == 2
  })
}
