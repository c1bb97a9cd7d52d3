// People correcting and striking out their own lines.
import test_tabs { css }
import server/scenarios
import ./entries
import ./main { play }
import ./support/accounts { invited }
import ./support/actions { dated, enter, open_book }
import ./support/books { tuesday }
import ./support/downloads { downloaded }
import ./support/screens { on_tuesday }

with scenarios

test "a corrected line stays in the book, struck through, and drops out of the sums"
    with test_tabs {
  play(() => {
    tab = tuesday().bo.open_tab("/")
    expect tab.count(css(".more button")) == 3  // Only Bo's own lines have a menu.
    tab.click("Change Banked, £30.00, Tue Feb 23, 4:00 PM")
    tab.click("Correct…")
    expect tab.value("Amount banked (£)") == "30.00" and tab.value("Time") == "16:00"
    tab.click("Write it in")
    expect tab.is_visible("That's what the line already says.")
    tab.type("Amount banked (£)", "40")
    tab.click("Write it in")
    expect on_tuesday(tab, "del") == ["Banked", "£30.00"]
    expect on_tuesday(tab, ".out") == ["£10.00", "£30.00", "£40.00"]
    expect on_tuesday(tab, ".running") == ["£160.00", "£150.00", "£110.00"]
    expect on_tuesday(tab, ".stamp") == ["balanced", "£2.00 short"]
    expect tab.count(css(".more button")) == 3
  })
}

test "a correction keeps whatever wasn't changed, and both lines say what happened" with test_tabs {
  play(() => {
    tab = tuesday().ann.open_tab("/")
    tab.click("Change Cleaning and windows, £10.00, Tue Feb 23, 11:30 AM")
    tab.click("Correct…")
    tab.type("Time", "14:00")
    tab.click("Write it in")
    expect on_tuesday(tab, ".what p")[4] == "Cleaning and windows Windows"
    expect on_tuesday(tab, "small")[2].ends_with(" · corrected Mon Mar 1, 9:00 AM")
    expect on_tuesday(tab, "small")[4] == "Ann · correction · entered Mon Mar 1, 9:00 AM"
    expect on_tuesday(tab, ".stamp") == ["£10.00 short", "£2.00 short"]
  })
}

test "striking out a count joins the stretches on either side of it" with test_tabs {
  play(() => {
    tab = tuesday().bo.open_tab("/")
    tab.click("Change Count, £108.00, Tue Feb 23, 5:00 PM")
    tab.click("Strike out…")
    tab.type("Why", "Missed the coin tray")
    tab.click("Strike it out")
    expect on_tuesday(tab, "small")[5]
      .ends_with("struck out Mon Mar 1, 9:00 AM: Missed the coin tray")
    expect tab.texts(css(".page .stamp")) == ["£11.00 short", "balanced"]
  })
}

test "only its author can correct a line, and only once" {
  play(() => {
    cafe = tuesday()
    id = enter(cafe.ann, "02-23 15:00", :payout(:milk), 8)
    correcting = Server.entries.correct(id, dated("02-23 15:00", :payout(:milk), 9))
    striking = Server.entries.strike_out(id, "")
    for other in [copy cafe.bo, copy cafe.beth] {
      expect other.send(correcting) fails e and e.message == "You can only correct your own lines."
      expect other.send(striking) fails e and e.message == "You can only correct your own lines."
    }

    _ = cafe.ann.send(correcting)
    expect cafe.ann.send(correcting) fails e and e.message.contains("already been corrected")
    expect cafe.ann.send(striking) fails e and e.message.contains("already been corrected")
  })
}

test "a correction that only adds a space to the note is refused as no change" {
  play(() => {
    beth = open_book()
    id = enter(beth, "02-23 15:00", :takings, 8, "Lunch")
    expect beth.send(
      Server.entries.correct(id, dated("02-23 15:00", :takings, 8, "Lunch "))
    ) fails e and e.message == "That's what the line already says."
  })
}

test "a correction that's refused leaves the original standing" {
  play(() => {
    beth = open_book()
    id = enter(beth, "02-23 15:00", :takings, 8)
    expect beth.send(Server.entries.correct(id, dated("03-02 15:00", :takings, 9))) fails _
    beth.send(Server.entries.strike_out(id, ""))
  })
}

test "the spreadsheet says that a corrected line was struck out by its author" {
  play(() => {
    (beth, (ann, _)) = (open_book(), invited("Ann"))
    id = enter(ann, "02-23 09:00", :takings, 5)
    _ = ann.send(Server.entries.correct(id, dated("02-23 10:00", :takings, 6)))
    expect downloaded(beth).map(row => row.joined(["By", "Struck out by"])) == ["Ann|Ann", "Ann|"]
  })
}
