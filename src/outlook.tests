// The entry form, and what it says before a line is saved.
import test_tabs { css }
import server/scenarios
import ./main { play }
import ./support/actions { open_book }
import ./support/books { tuesday }
import ./support/screens { backdate, fill_in_payout, on_tuesday, outlook_in }

with scenarios, test_tabs

test "takings, banking and a count go on today's page, in the order they were made" {
  play(() => {
    tab = tuesday().ann.open_tab("/")
    tab.click("Add takings")
    tab.type("Cash taken (£)", "41.5")
    tab.type("Note", "  Breakfast ")
    expect outlook_in(tab) == "The drawer should then hold £170.50."
    tab.click("Write it in")
    expect tab.is_visible("Written in the book: Takings, £41.50")

    tab.click("Count the drawer")
    expect not outlook_in(tab).contains("£")
    tab.type("Cash in the drawer (£)", "170")
    expect outlook_in(tab) == "The book expects £170.50, so that's £0.50 short."
    tab.click("Write it in")

    tab.click("Bank cash")
    tab.type("Amount banked (£)", "70")
    tab.click("Write it in")
    expect tab.texts(css("#day-2027-03-01 .what p")) == ["Takings Breakfast", "Count", "Banked"]
    expect tab.texts(css("#day-2027-03-01 li .held")) == ["£170.50", "£170.00", "£100.00"]

    // None of them is late.
    expect tab.texts(css("#day-2027-03-01 small")) == ["Ann", "Ann", "Ann"]
  })
}

test "a receipt from an apron is entered under Tuesday" {
  play(() => {
    tab = tuesday().bo.open_tab("/")
    fill_in_payout(tab, "8.40")
    backdate(tab, "2027-02-23", each("13:01", "17:00"))
    expect outlook_in(tab)
      == "The stretch from Tue Feb 23, 1:00 PM to 5:00 PM is £12.00 short. This leaves it "
        + "£3.60 short, and doesn't change what should be in the drawer now."
    tab.click("Write it in")
    expect on_tuesday(tab, ".stamp") == ["balanced", "£3.60 short"]
  })
}

test "a late payout from after the latest count comes out of what's in the drawer now" {
  play(() => {
    tab = tuesday().bo.open_tab("/")
    fill_in_payout(tab, "9")
    backdate(tab, "2027-02-24", "08:30")
    expect outlook_in(tab) == "The drawer should then hold £120.00."
  })
}

test "the form doesn't say that a payout from the first count's minute changes the drawer" {
  play(() => {
    tab = tuesday().bo.open_tab("/")
    fill_in_payout(tab, "9")
    backdate(tab, "2027-02-23", "08:00")
    expect outlook_in(tab) == ""
    tab.click("Write it in")
    expect tab.texts(css("#held")) == ["£129.00"]
  })
}

test "a late count splits a stretch, which narrows down when the money went" {
  play(() => {
    tab = tuesday().bo.open_tab("/")
    tab.click("Count the drawer")
    tab.type("Cash in the drawer (£)", "119")
    backdate(tab, "2027-02-23", "16:00")
    expect outlook_in(tab) == "The book expects £120.00, so that's £1.00 short."
    tab.click("Write it in")
    expect on_tuesday(tab, ".stamp") == ["balanced", "£1.00 short", "£11.00 short"]
  })
}

test "the kind of line can be changed in the form, which keeps the amount" {
  play(() => {
    tab = tuesday().ann.open_tab("/")
    fill_in_payout(tab, "10")
    expect outlook_in(tab) == "The drawer should then hold £119.00."
    tab.click("Float")
    expect outlook_in(tab) == "The drawer should then hold £139.00."
    tab.click("Write it in")
    expect tab.texts(css("#day-2027-03-01 .what p")) == ["Float added"]
  })
}

test "a mistake is explained, and what was typed stays" {
  play(() => {
    tab = open_book().open_tab("/")
    fill_in_payout(tab, "-4")
    tab.click("Write it in")
    expect tab.is_visible("Enter an amount from 0 to 1,000,000.")
    tab.type("Amount paid (£)", "0")
    tab.click("Write it in")
    expect tab.has_text(css("dialog"), "Enter an amount above zero.")
    tab.type("Amount paid (£)", "4")
    backdate(tab, "2027-03-01", "15:00")
    tab.click("Write it in")
    expect tab.has_text(css("dialog"), "That time hasn't come yet.")
    expect tab.value("Amount paid (£)") == "4"
    tab.click("Cancel")
    expect tab.count(css("li.line")) == 0
  })
}

test "a line can have the largest amount and the longest note, and no longer a note" {
  play(() => {
    beth = open_book()
    tab = beth.open_tab("/")
    tab.click("Add takings")
    tab.type("Cash taken (£)", "1000000")
    tab.type("Note", "n".repeat(201))
    tab.click("Write it in")
    expect tab.is_visible("Keep this to 200 characters.")
    expect beth.open_tab("/").count(css("li.line")) == 0
    tab.type("Note", "n".repeat(200))
    tab.click("Write it in")
    expect tab.texts(css("li .in")) == ["£1,000,000.00"]
    expect tab.texts(css("li .what p")) == ["Takings {"n".repeat(200)}"]
  })
}
