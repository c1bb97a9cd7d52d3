import test_tabs { css }
import server/scenarios
import ./entries
import ./main { play }
import ./support/accounts { signed_in }
import ./support/actions { close_month, enter, open_book }
import ./support/books { tuesday }
import ./support/dates { february, march }
import ./support/screens { sums }

with scenarios, test_tabs

test "a month's statement leads from what was brought forward to what's left" {
  play(() => {
    cafe = tuesday()
    _ = enter(cafe.ann, "02-28 23:59", :payout(:repairs), 4)
    _ = enter(cafe.ann, "03-01 00:00", :takings, 7)
    _ = enter(cafe.ann, "03-01 08:00", :count, 130)
    tab = cafe.bo.open_tab("/")
    tab.click("Months")
    expect tab.texts(css("tbody td")) == [
      "March 2027", "This month", "£7.00", "£0.00", "£2.00", "£0.00",
      "February 2027", "Still open", "£60.00", "£14.00", "£12.00", "£1.00",
    ]

    tab.click("February 2027")
    expect tab.texts(css(".statement dt")) == [
      "Brought forward", "Opening float", "Takings", "Float added", "Paid out", "Banked",
      "Counted short", "Counted over", "Left in the drawer",
    ]
    expect sums(tab) == [
      "Not counted yet", "£100.00", "£60.00", "£20.00", "−£14.00", "−£30.00", "−£12.00", "£1.00",
      "£125.00",
    ]
    expect tab.texts(css(".spending dd:not(.bar)")) == ["£10.00", "£4.00", "£14.00"]
    expect tab.texts(css(".to-ask .stamp")) == ["£12.00 short", "£1.00 over"]

    // The stretch that runs over the month's end is March's.
    tab.visit("/months/2027-03")
    expect sums(tab)
      == ["£125.00", "£7.00", "£0.00", "£0.00", "£0.00", "−£2.00", "£0.00", "£130.00"]
    expect tab.texts(css(".to-ask a")) == ["Wed Feb 24, 8:00 AM to Mon Mar 1, 8:00 AM"]
  })
}

test "a month doesn't say what's left in a drawer that hadn't been counted" {
  play(() => {
    beth = open_book()
    _ = enter(beth, "02-23 09:00", :payout(:milk), 8.40)
    expect sums(beth.open_tab("/months/2027-02")).last() == "Not counted yet"
  })
}

test "the month of the first count brings nothing forward, and opens with what that count implies" {
  play(() => {
    beth = open_book()
    _ = enter(beth, "02-28 12:00", :payout(:milk), 8.40)
    _ = enter(beth, "03-01 08:00", :count, 100)
    early = beth.open_tab("/months/2027-02")
    expect sums(early) == [
      "Not counted yet", "£0.00", "£0.00", "−£8.40", "£0.00", "£0.00", "£0.00", "Not counted yet",
    ]
    early.visit("/months/2027-03")
    expect sums(early) == [
      "Not counted yet", "£100.00", "£0.00", "£0.00", "£0.00", "£0.00", "£0.00", "£0.00", "£100.00",
    ]

    _ = enter(beth, "03-01 07:00", :takings, 20)

    early.close()  // An open tab would make the wait slow.
    scenarios.wait(24h * 31)
    in_april = signed_in("beth")
    if each(false, true) {
      for month in [february, march] { close_month(in_april, month) }
    }

    tab = in_april.open_tab("/months/2027-03")
    expect tab.texts(css(".statement dt"))[..3] == ["Brought forward", "Opening float", "Takings"]
    expect sums(tab) == [
      "Not counted yet", "£80.00", "£20.00", "£0.00", "£0.00", "£0.00", "£0.00", "£0.00", "£100.00",
    ]

    tab.visit("/months/2027-04")
    expect not tab.is_visible("Opening float")
    expect sums(tab) == ["£100.00", "£0.00", "£0.00", "£0.00", "£0.00", "£0.00", "£0.00", "£100.00"]
  })
}

test "an opening float is below zero if more had come in than the first count found" {
  play(() => {
    beth = open_book()
    _ = enter(beth, "02-23 08:00", :takings, 200)
    _ = enter(beth, "02-23 09:00", :count, 150)
    tab = beth.open_tab("/months/2027-02")
    expect tab.texts(css(".statement dt"))[..3] == ["Brought forward", "Opening float", "Takings"]
    expect sums(tab) == [
      "Not counted yet", "−£50.00", "£200.00", "£0.00", "£0.00", "£0.00", "£0.00", "£0.00",
      "£150.00",
    ]
  })
}

test "no screen shows a running sum until there's a count that stands" {
  play(() => {
    beth = open_book()
    _ = enter(beth, "02-23 09:00", :takings, 80)
    _ = enter(beth, "02-24 09:00", :banked, 6.79)
    if each(true, false) {
      beth.send(Server.entries.strike_out(enter(beth, "02-25 09:00", :count, 5), ""))
    }

    tab = beth.open_tab(each("/", "/months", "/months/2027-02", "/months/2027-03"))
    expect not tab.screen().contains("73.21")
  })
}

test "a month with no lines is blank, and one outside the book isn't found" {
  play(() => {
    tab = open_book().open_tab("/months/2027-02")
    expect sums(tab) == [
      "Not counted yet", "£0.00", "£0.00", "£0.00", "£0.00", "£0.00", "£0.00", "Not counted yet",
    ]
    expect tab.is_visible("None. No count is short or over.")
    tab.visit(each("/months/2027-01", "/months/2027-04", "/months/9999-12"))
    expect tab.is_visible("That month isn't in the book.")
  })
}
