// Examples of the rule in minutes.stet, through the page. minutes.tests tries it on generated
// steps.
import test_tabs { BrowserTab, css }
import server/scenarios { TestClient, wait }
import ../share/kinds { Kind }
import ./duty
import ./entries { Entry }
import ./main { play }
import ./support/accounts { invited }
import ./support/actions { count, dated, enter, open_book }
import ./support/books { Cafe, open_cafe }
import ./support/dates { date, local, march, wait_until }
import ./support/downloads { downloaded }
import ./support/screens { backdate, held, outlook_in, today }

with scenarios

const already_counted = "The drawer was already counted at that time. Choose another minute."

// Opens the form, for a count that's dated today by hand.
fn fill_in_count(who: TestClient, clock: Str, amount: Str) -> BrowserTab {
  tab = who.open_tab("/")
  tab.click("Count the drawer")
  tab.type("Cash in the drawer (£)", amount)
  backdate(tab, "2027-03-01", clock)
  tab
}

test "a count that's struck out and written again doesn't put its staff on the next shift"
    with test_tabs {
  play(() => {
    Cafe { beth, ann, ann_id, bo, bo_id } = open_cafe()
    _ = count(ann, "03-01 08:00", 100, [])
    wait_until("13:00", 30s)
    slip = ann.send(Server.entries.add(Entry { kind: :count, amount: 1_000, on_duty: [ann_id] }))
    wait_until("13:05")
    ann.send(Server.entries.strike_out(slip, ""))
    _ = count(ann, "03-01 13:00", 100, [ann_id])
    wait_until("17:05")
    _ = count(bo, "03-01 17:00", 90, [bo_id])

    expect beth.open_tab("/months/2027-03").texts(css(".to-ask small"))
      == ["Bo", "Counts changed afterwards by Ann"]
    expect beth.send(Server.duty.report(march)).totals.map(it => (copy it.name, it.short, it.share))
      == [("Bo", 1_000, 1_000), ("Ann", 0, 0)]
    expect downloaded(beth, march).map(row => row.joined(["Time", "On duty"]))
      == ["08:00|", "13:00|", "13:00|Ann", "17:00|Bo"]
  })
}

type Counting = typed | moved | made_from_takings

test "a count that's dated by hand follows the takings of its minute, and a receipt precedes it"
    with test_tabs {
  play(() => {
    (_, (ann, _)) = (open_book(), invited("Ann"))
    _ = count(ann, "03-01 08:00", 100, [])
    wait_until("13:00", 30s)
    _ = ann.send(Server.entries.add(Entry { kind: :takings, amount: 200 }))
    wait_until("13:05")
    tab = fill_in_count(ann, "13:00", "300")
    expect outlook_in(tab) == "The book expects £300.00, so that's balanced."

    counting = each(Counting.all)
    tab.click(if counting is :typed { "Write it in" } else { "Cancel" })
    if counting is not :typed {
      (when, kind) = if counting is :moved {
        ("03-01 12:00", Kind.count)
      } else {
        ("03-01 13:00", :takings)
      }

      slip = enter(ann, when, kind, 300)
      _ = ann.send(Server.entries.correct(slip, dated("03-01 13:00", :count, 300)))
      tab.reload()
    }

    expect today(tab, ".what p > b") == ["Count", "Takings", "Count"]
    expect today(tab, ".stamp") == ["balanced"] and held(tab) == "£300.00"

    _ = enter(ann, "03-01 13:00", :payout(:milk), 5)
    tab.reload()
    expect today(tab, ".what p > b") == ["Count", "Milk and dairy", "Takings", "Count"]
    expect today(tab, ".stamp") == ["£5.00 over"] and held(tab) == "£300.00"
  })
}

// Ann counts at 08:00, and Bo as "just now" at 13:00 and 30 seconds. Returns them, and his count.
fn counted_at_one() -> (TestClient, TestClient, Text) {
  Cafe { ann, bo, .. } = open_cafe()
  _ = count(ann, "03-01 08:00", 100, [])
  wait_until("13:00", 30s)
  bos = bo.send(Server.entries.add(Entry { kind: :count, amount: 100 }))
  (ann, bo, bos)
}

test "a count can't be dated by hand in a minute that already has one" with test_tabs {
  play(() => {
    (ann, _, _) = counted_at_one()
    wait_until("13:05")
    other = enter(ann, "03-01 12:00", :count, 100)
    expect ann.send(Server.entries.correct(other, dated("03-01 13:00", :count, 100))) fails e
      and e.message == already_counted

    tab = fill_in_count(ann, "13:00", "100")
    expect outlook_in(tab) == "That minute already has a count, so this one can't go there."
    tab.click("Write it in")
    expect tab.has_text(css("dialog"), already_counted)
    tab.type("Time", "13:01")
    expect outlook_in(tab) == "The book expects £100.00, so that's balanced."
    tab.click("Write it in")
    expect today(tab, ".time") == ["8:00 AM", "12:00 PM", "1:00 PM", "1:01 PM"]
  })
}

test "two counts that are \"just now\" can share a minute, and one that's corrected keeps its time"
    with test_tabs {
  play(() => {
    (_, bo, first) = counted_at_one()
    wait_until("13:00", 40s)
    _ = bo.send(Server.entries.add(Entry { kind: :takings, amount: 7 }))
    wait_until("13:00", 50s)
    _ = bo.send(Server.entries.add(Entry { kind: :count, amount: 107 }))
    wait_until("13:05")
    _ = bo.send(Server.entries.correct(first, dated("03-01 13:00", :count, 99)))
    tab = bo.open_tab("/")
    expect today(tab, ".what p > b") == ["Count", "Count", "Takings", "Count"]
    expect today(tab, ".stamp") == ["£1.00 short", "£1.00 over"]
  })
}

test "a line from the same minute as a count stays after it when it's corrected" with test_tabs {
  play(() => {
    beth = open_book()
    wait(10s)
    _ = beth.send(Server.entries.add(Entry { kind: :count, amount: 100 }))
    _ = beth.send(Server.entries.add(Entry { kind: :payout(:milk), amount: 30 }))
    tab = beth.open_tab("/")
    tab.click("Change Milk and dairy, £30.00, Mon Mar 1, 9:00 AM")
    tab.click("Correct…")
    tab.type("Amount paid (£)", "3")
    tab.click("Write it in")
    expect tab.texts(css("li .held")) == ["£100.00", "£97.00"]
  })
}

test "a correction keeps its time in the hour that the clocks repeat" with test_tabs {
  play(() => {
    // London's clocks go back at 01:00 UTC, so this is the second 01:30 there.
    wait(date("2027-10-31").start_of_day() + 90m + 10s - Clock.now())
    beth = open_book(zone: "Europe/London", first_day: "2027-10-31")
    _ = enter(beth, "10-31 01:45", :count, 100)
    _ = beth.send(Server.entries.add(Entry { kind: :payout(:milk), amount: 30 }))
    tab = beth.open_tab("/")
    tab.click("Change Milk and dairy, £30.00, Sun Oct 31, 1:30 AM")
    tab.click("Correct…")
    tab.type("Amount paid (£)", "3")
    expect tab.value("Time") == "01:30"
    tab.click("Write it in")
    expect tab.texts(css("li .time")) == ["1:45 AM", "1:30 AM", "1:30 AM"]
    expect tab.texts(css("li .out")) == ["£30.00", "£3.00"] and held(tab) == "£97.00"
  })
}

test "takings that are made a count can share another's minute, unless they were dated by hand"
    with test_tabs {
  play(() => {
    Cafe { ann, bo, .. } = open_cafe()
    _ = count(ann, "03-01 08:00", 100, [])
    wait_until("13:00", 10s)
    _ = bo.send(Server.entries.add(Entry { kind: :count, amount: 100 }))
    wait(20s)
    when = each(none, some(local("03-01 13:00")))
    takings = ann.send(Server.entries.add(Entry { kind: :takings, amount: 95, when }))
    correcting = Server.entries.correct(takings, dated("03-01 13:00", :count, 95))
    if when is not none {
      expect ann.send(correcting) fails e and e.message == already_counted
      return
    }

    _ = ann.send(correcting)
    tab = ann.open_tab("/")
    expect today(tab, ".what p > b") == ["Count", "Count", "Count"]
    expect today(tab, ".stamp") == ["balanced", "£5.00 short"] and held(tab) == "£95.00"
  })
}

test "a count in the first count's minute has no preview, and is refused" with test_tabs {
  play(() => {
    beth = open_book()
    _ = enter(beth, "03-01 08:00", :count, 100)
    tab = beth.open_tab("/")
    tab.click("Count the drawer")
    expect outlook_in(tab) == "Count every note and coin, and enter just what you find."
    tab.type("Cash in the drawer (£)", "100")
    backdate(tab, "2027-03-01", "08:00")
    expect outlook_in(tab) == ""
    tab.click("Write it in")
    expect tab.has_text(css("dialog"), already_counted)
    tab.type("Time", "08:01")
    expect outlook_in(tab) == "The book expects £100.00, so that's balanced."
  })
}
