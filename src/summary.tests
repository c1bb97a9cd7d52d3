import test_tabs { css }
import server/scenarios { becomes_true, wait }
import ../share/kinds { Note }
import ./entries { Entry }
import ./main { play }
import ./support/accounts { signed_in }
import ./support/actions { dated, enter, open_book }
import ./support/books { tuesday }
import ./support/screens { held, unexplained }

with scenarios, test_tabs

test "a new book's summary says how to begin" {
  play(() => {
    beth = open_book()
    _ = enter(beth, "02-23 09:00", :takings, 5)
    tab = beth.open_tab("/")
    expect tab.is_visible("Nobody knows yet. Count the drawer to begin.")
    expect tab.is_visible("Nothing. No count is short or over.")
    expect tab.is_visible("Nothing has been paid out.")
  })
}

test "the summary has the drawer, and keeps shortages and surpluses apart" {
  play(() => {
    tab = tuesday().ann.open_tab("/")
    expect held(tab) == "£129.00" and tab.is_visible("Bo counted £109.00 on Wed Feb 24, 8:00 AM.")
    expect unexplained(tab) == "£12.00 short, and £1.00 over"
    expect tab.texts(css(".gaps a"))
      == ["Tue Feb 23, 1:00 PM to 5:00 PM", "Tue Feb 23, 5:00 PM to Wed Feb 24, 8:00 AM"]
    expect tab.texts(css(".gaps .stamp")) == ["£12.00 short", "£1.00 over"]
    tab.click("Tue Feb 23, 1:00 PM to 5:00 PM")
    expect tab.texts(css(".page h2"))[0] == "Tuesday Feb 23"
    expect tab.texts(css(".sought .stamp")) == ["£12.00 short"]
    tab.resize(390, 800)
    expect tab.is_visible("£12.00 is still unexplained")
  })
}

test "a receipt that's added from a shortage shrinks it for everyone, and not the drawer" {
  play(() => {
    cafe = tuesday()
    (watching, tab) = (cafe.beth.open_tab("/"), cafe.ann.open_tab("/"))
    tab.click("Add a receipt for Tue Feb 23, 1:00 PM to 5:00 PM")
    tab.type("Amount paid (£)", "8.40")
    tab.type("What for", "milk")
    tab.click("Write it in")
    expect becomes_true(3s, () => unexplained(watching) == "£3.60 short, and £1.00 over")
    expect watching.is_visible("Late entries have explained £8.40.")
    expect held(watching) == "£129.00"

    // A receipt for more than was missing leaves a surplus, and explains only what was missing.
    _ = enter(cafe.bo, "02-23 14:00", :payout(:other), 5)
    expect becomes_true(3s, () => unexplained(watching) == "£0.00 short, and £2.40 over")
    expect watching.is_visible("Late entries have explained £12.00.")

    // One that's dated after the latest count did come out of what's there now.
    _ = enter(cafe.bo, "02-24 08:01", :payout(:other), 4)
    expect becomes_true(3s, () => held(watching) == "£125.00")
  })
}

test "no receipt is offered for a recount's stretch, if it would go to the one before" {
  play(() => {
    beth = open_book()
    _ = enter(beth, "03-01 08:00", :count, 100)
    wait(10s)
    _ = beth.send(Server.entries.add(Entry { kind: :count, amount: 100 }))
    wait(30s)
    _ = beth.send(Server.entries.add(Entry { kind: :count, amount: 90 }))
    tab = beth.open_tab("/")
    expect tab.texts(css(".gaps .stamp")) == ["£10.00 short"]
    expect tab.count(css(".gaps button")) == 0
  })
}

test "a receipt that's offered for a shortage explains that shortage, whenever its counts were" {
  // Sydney's clocks go back an hour at 16:00 UTC on April 3, which this is the wait until.
  clocks_go_back = 24h * 33 + 7h
  (start, length) = (each(-2h, -30m, 10m, 2h), each(20s, 1m, 45m))
  play(() => {
    _ = enter(open_book(zone: "Australia/Sydney"), "03-01 08:00", :count, 100)
    wait(clocks_go_back + start + 10s)
    beth = signed_in("beth")
    _ = beth.send(Server.entries.add(Entry { kind: :count, amount: 100 }))
    wait(length)
    _ = beth.send(Server.entries.add(Entry { kind: :count, amount: 90 }))
    tab = beth.open_tab("/")
    if tab.count(css(".gaps button")) == 0 {
      expect length < 1m or 0s <= start + length < 1h
      return
    }

    tab.click(css(".gaps button"))
    tab.type("Amount paid (£)", "10")
    tab.type("What for", "milk")
    tab.click("Write it in")
    expect tab.texts(css(".gaps .stamp")) == []
  })
}

test "spending is totaled by kind, without banking or what's struck out" {
  play(() => {
    ann = tuesday().ann
    _ = enter(ann, "02-25 10:00", :payout(:milk), 15)
    slip = enter(ann, "02-26 10:00", :payout(:bakery), 99)
    _ = ann.send(Server.entries.correct(slip, dated("02-26 10:00", :payout(:milk), 25)))
    tab = ann.open_tab("/")
    expect tab.texts(css(".spending dt")) == ["Milk and dairy", "Cleaning and windows", "Paid out"]
    expect tab.texts(css(".spending dd:not(.bar)")) == ["£40.00", "£10.00", "£50.00"]
    expect tab.attribute(css(".spending > :nth-child(2) .bar"), "style") is some(style)
      and style.contains("25%")
  })
}

test "the four largest shortages are listed first, and the rest on request" {
  play(() => {
    beth = open_book()
    for hour, left in [100, 99, 96, 94, 89, 85] {
      _ = enter(beth, "02-23 1{hour}:00", :count, money.Amount(money.Money.units(left * 100)))
    }

    tab = beth.open_tab("/")
    expect tab.texts(css(".gaps .stamp"))
      == ["£5.00 short", "£4.00 short", "£3.00 short", "£2.00 short"]
    tab.click("Show all 5")
    expect tab.count(css(".gaps li")) == 5 and unexplained(tab) == "£15.00 short"
  })
}

test "correcting a count doesn't lose what late receipts have explained" {
  play(() => {
    beth = open_book()
    _ = enter(beth, "02-23 08:00", :count, 100)
    count = enter(beth, "02-23 17:00", :count, 87.10)
    _ = enter(beth, "02-23 15:00", :payout(:milk), 8.40)
    (when, note) = each(("02-23 17:00", "Closing up"), ("02-23 17:30", ""))
    _ = beth.send(Server.entries.correct(count, dated(when, :count, 87.10, Note(note))))
    tab = beth.open_tab("/")
    expect tab.texts(css(".gaps .stamp")) == ["£4.50 short"]
    expect tab.texts(css(".gaps .was")) == ["was £12.90 short"]
    expect tab.is_visible("Late entries have explained £8.40.")
  })
}
