import test_tabs { css, open_blank_tab }
import server/scenarios { becomes_true }
import ./main { play }
import ./support/actions { enter, open_book }
import ./support/books { tuesday }
import ./support/screens { on_tuesday, sign_in_by_form }

with scenarios, test_tabs

test "a day's page has its lines in order, with a running sum and each count's verdict" {
  play(() => {
    tab = tuesday().ann.open_tab("/")
    expect on_tuesday(tab, ".time")
      == ["8:00 AM", "11:00 AM", "11:30 AM", "1:00 PM", "4:00 PM", "5:00 PM"]
    expect on_tuesday(tab, ".what p")
      == ["Count", "Takings Morning", "Cleaning and windows Windows", "Count", "Banked", "Count"]
    expect on_tuesday(tab, ".in") == ["£60.00"] and on_tuesday(tab, ".out") == ["£10.00", "£30.00"]
    expect on_tuesday(tab, ".held")
      == ["£100.00", "£160.00", "£150.00", "£150.00", "£120.00", "£108.00"]
    expect on_tuesday(tab, ".verdict > :first-child") == [
      "The first count, which the sums start from",
      "Since 8:00 AM, expected £150.00",
      "Since 1:00 PM, expected £120.00",
    ]
    expect tab.texts(css(".page .stamp")) == ["£1.00 over", "balanced", "£12.00 short"]
    expect tab.is_visible("Since Tue Feb 23, 5:00 PM, expected £108.00")
    expect tab.texts(css("#day-2027-02-24 .headings .what")) == ["Brought forward £108.00"]
  })
}

test "everyone watches a shortage shrink when a receipt turns up" {
  play(() => {
    cafe = tuesday()
    tab = cafe.ann.open_tab("/")
    _ = enter(cafe.bo, "02-23 15:00", :payout(:milk), 8.40)
    expect becomes_true(3s, () => on_tuesday(tab, ".stamp") == ["balanced", "£3.60 short"])
    expect on_tuesday(tab, ".was") == ["was £12.00 short"]
    expect on_tuesday(tab, "small")[4] == "Bo · entered Mon Mar 1, 9:00 AM"
    expect tab.texts(css("#day-2027-02-24 li .held")) == ["£109.00", "£129.00"]
  })
}

test "the weeks join up, from today back to the book's first day" {
  play(() => {
    tab = open_book(first_day: "2027-02-20").open_tab("/")
    expect tab.is_visible("Feb 23 to Mar 1, 2027") and tab.count(css(".page")) == 7
    tab.click("Earlier")
    expect tab.texts(css(".page h2")) == ["Monday Feb 22", "Sunday Feb 21", "Saturday Feb 20"]
    expect not tab.is_visible("Earlier")
    tab.click("Later")
    expect tab.address() == "/" and not tab.is_visible("Later")
    tab.visit("/?to=9999-12-31")
    expect tab.is_visible("Feb 23 to Mar 1, 2027")
    tab.visit("/?to=0001-01-01")
    expect tab.texts(css(".page h2")) == ["Saturday Feb 20"]
    tab.click("Later")
    expect tab.is_visible("Feb 21 to Feb 27, 2027")
  })
}

test "lines keep the café's days and times on a device that's elsewhere" {
  play(() => {
    beth = open_book(zone: "Pacific/Auckland")
    _ = enter(beth, "02-23 00:00", :takings, 5)
    _ = enter(beth, "02-23 23:59", :takings, 6)
    tab = open_blank_tab()
    tab.set_time_zone("America/Los_Angeles")
    tab.visit("/")
    sign_in_by_form(tab, "beth", "a-password")
    expect on_tuesday(tab, ".time") == ["12:00 AM", "11:59 PM"]
    expect on_tuesday(tab, ".held").is_empty()  // Nobody has counted the drawer yet.
  })
}
