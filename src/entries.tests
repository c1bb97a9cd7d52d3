import test_tabs { BrowserTab, css }
import time { YearMonth }
import server/saved_state
import server/scenarios { TestClient, anonymous, becomes_true, kill, start, wait }
import ./duty
import ./main { play }
import ./people
import ./stretches
import ./support/accounts { invited, signed_in }
import ./support/actions { close_month, count, dated, enter, open_book }
import ./support/books { Cafe, open_cafe, tuesday }
import ./support/dates { date, february, local, march, wait_until }
import ./support/downloads { downloaded }
import ./support/screens { backdate, held, on_tuesday, outlook_in, today }

with scenarios

test "only someone who is signed in can write, and only once the book is open" {
  play(() => {
    ann = invited("Ann").0
    expect enter(ann, "02-23 09:00", :takings, 5) fails e and e.message.contains("hasn't opened")
    _ = open_book()
    _ = enter(ann, "02-23 09:00", :takings, 5)
    expect enter(anonymous(), "02-23 09:00", :takings, 5) fails e and e.kind is :signed_out
  })
}

test "a line is dated from the book's first day until now, on the café's clock" {
  play(() => {
    beth = open_book(zone: "Asia/Tokyo")  // It's just after 18:00 there.
    for when in ["02-01 00:00", "03-01 18:00"] { _ = enter(beth, when, :takings, 5) }
    expect enter(beth, "01-31 23:59", :takings, 5) fails e
      and e.message == "That's before the book's first day."
    expect enter(beth, each("03-01 18:30", "12-31 12:00"), :count, 5) fails e
      and e.message.starts_with("That time hasn't come yet.")
  })
}

test "an empty drawer can be counted, but no other line is for nothing" {
  play(() => {
    beth = open_book()
    _ = enter(beth, "02-23 09:00", :count, 0)
    expect enter(beth, "02-23 10:00", :payout(:milk), 0) fails e
      and e.message == "Enter an amount above zero."
  })
}

test "the drawer isn't counted twice at one moment" {
  play(() => {
    beth = open_book()
    _ = enter(beth, "02-23 09:00", :count, 100)
    expect enter(beth, "02-23 09:00", :count, 90) fails e and e.message.contains("already counted")
    _ = enter(beth, "02-23 09:01", :count, 90)
  })
}

test "what's written in the same millisecond as a count, but after it, is a late change" {
  book = state.Book { cafe: "Wren", currency: :pound, zone: "UTC", first_day: date("2027-02-01") }
  var db = State { book }, tx = saved_state.fake_tx("ann", date("2027-03-01").start_of_day())
  _ = add(edit db, edit tx, dated("02-23 08:00", :count, 100))
  mistake = add(edit db, edit tx, dated("02-23 09:00", :takings, 20))
  _ = add(edit db, edit tx, dated("02-23 13:00", :count, 95))
  _ = add(edit db, edit tx, dated("02-23 10:00", :payout(:milk), 3))
  strike_out(edit db, edit tx, mistake, "")
  stretch = copy stretches.read(db, db.open_from).stretches()[0]
  expect (stretch.first_difference, stretch.difference) == (-2_500, -200)
}

// ## Corrections

test "a corrected line stays in the book, struck through, and drops out of the sums"
    with test_tabs {
  play(() => {
    tab = tuesday().bo.open_tab("/")
    expect tab.count(css(".more button")) == 3  // Only Bo's own lines have a menu.
    tab.click("Change Banked, £30.00, Tue Feb 23, 4:00 PM")
    tab.click("Correct…")
    expect tab.value("Amount banked (£)") == "30.00" and tab.value("Time") == "16:00"
    tab.click("Write it in")
    expect tab.is_visible("That's what the line already says.")
    tab.type("Amount banked (£)", "40")
    tab.click("Write it in")
    expect on_tuesday(tab, "del") == ["Banked", "£30.00"]
    expect on_tuesday(tab, ".out") == ["£10.00", "£30.00", "£40.00"]
    expect on_tuesday(tab, ".running") == ["£160.00", "£150.00", "£110.00"]
    expect on_tuesday(tab, ".stamp") == ["balanced", "£2.00 short"]
    expect tab.count(css(".more button")) == 3
  })
}

test "a correction keeps whatever wasn't changed, and both lines say what happened" with test_tabs {
  play(() => {
    tab = tuesday().ann.open_tab("/")
    tab.click("Change Cleaning and windows, £10.00, Tue Feb 23, 11:30 AM")
    tab.click("Correct…")
    tab.type("Time", "14:00")
    tab.click("Write it in")
    expect on_tuesday(tab, ".what p")[4] == "Cleaning and windows Windows"
    expect on_tuesday(tab, "small")[2].ends_with(" · corrected Mon Mar 1, 9:00 AM")
    expect on_tuesday(tab, "small")[4] == "Ann · correction · entered Mon Mar 1, 9:00 AM"
    expect on_tuesday(tab, ".stamp") == ["£10.00 short", "£2.00 short"]
  })
}

test "striking out a count joins the stretches on either side of it" with test_tabs {
  play(() => {
    tab = tuesday().bo.open_tab("/")
    tab.click("Change Count, £108.00, Tue Feb 23, 5:00 PM")
    tab.click("Strike out…")
    tab.type("Why", "Missed the coin tray")
    tab.click("Strike it out")
    expect on_tuesday(tab, "small")[5]
      .ends_with("struck out Mon Mar 1, 9:00 AM: Missed the coin tray")
    expect tab.texts(css(".page .stamp")) == ["£11.00 short", "balanced"]
  })
}

test "only its author can correct a line, and only once" {
  play(() => {
    cafe = tuesday()
    id = enter(cafe.ann, "02-23 15:00", :payout(:milk), 8)
    correcting = Server.entries.correct(id, dated("02-23 15:00", :payout(:milk), 9))
    striking = Server.entries.strike_out(id, "")
    for other in [copy cafe.bo, copy cafe.beth] {
      expect other.send(correcting) fails e and e.message == "You can only correct your own lines."
      expect other.send(striking) fails e and e.message == "You can only correct your own lines."
    }

    _ = cafe.ann.send(correcting)
    expect cafe.ann.send(correcting) fails e and e.message.contains("already been corrected")
    expect cafe.ann.send(striking) fails e and e.message.contains("already been corrected")
  })
}

test "a correction that only adds a space to the note is refused as no change" {
  play(() => {
    beth = open_book()
    id = enter(beth, "02-23 15:00", :takings, 8, "Lunch")
    expect beth.send(
      Server.entries.correct(id, dated("02-23 15:00", :takings, 8, "Lunch "))
    ) fails e and e.message == "That's what the line already says."
  })
}

test "a correction that's refused leaves the original standing" {
  play(() => {
    beth = open_book()
    id = enter(beth, "02-23 15:00", :takings, 8)
    expect beth.send(Server.entries.correct(id, dated("03-02 15:00", :takings, 9))) fails _
    beth.send(Server.entries.strike_out(id, ""))
  })
}

test "a line from the same minute as a count stays after it when it's corrected" with test_tabs {
  play(() => {
    beth = open_book()
    wait(10s)
    _ = beth.send(Server.entries.add(Entry { kind: :count, amount: 100 }))
    _ = beth.send(Server.entries.add(Entry { kind: :payout(:milk), amount: 30 }))
    tab = beth.open_tab("/")
    tab.click("Change Milk and dairy, £30.00, Mon Mar 1, 9:00 AM")
    tab.click("Correct…")
    tab.type("Amount paid (£)", "3")
    tab.click("Write it in")
    expect tab.texts(css("li .held")) == ["£100.00", "£97.00"]
  })
}

// ## A count's place in its minute

const already_counted = "The drawer was already counted at that time. Choose another minute."

// Opens the form, for a count that's dated today by hand.
fn fill_in_count(who: TestClient, clock: Str, amount: Str) -> BrowserTab {
  tab = who.open_tab("/")
  tab.click("Count the drawer")
  tab.type("Cash in the drawer (£)", amount)
  backdate(tab, "2027-03-01", clock)
  tab
}

test "a count that's struck out and written again doesn't put its staff on the next shift"
    with test_tabs {
  play(() => {
    Cafe { beth, ann, ann_id, bo, bo_id } = open_cafe()
    _ = count(ann, "03-01 08:00", 100, [])
    wait_until("13:00", 30s)
    slip = ann.send(Server.entries.add(Entry { kind: :count, amount: 1_000, on_duty: [ann_id] }))
    wait_until("13:05")
    ann.send(Server.entries.strike_out(slip, ""))
    _ = count(ann, "03-01 13:00", 100, [ann_id])
    wait_until("17:05")
    _ = count(bo, "03-01 17:00", 90, [bo_id])

    expect beth.open_tab("/months/2027-03").texts(css(".to-ask small"))
      == ["Bo", "Counts changed afterwards by Ann"]
    expect beth.send(Server.duty.report(march)).totals.map(it => (copy it.name, it.short, it.share))
      == [("Bo", 1_000, 1_000), ("Ann", 0, 0)]
    expect downloaded(beth, march).map(row => row.joined(["Time", "On duty"]))
      == ["08:00|", "13:00|", "13:00|Ann", "17:00|Bo"]
  })
}

type Counting = typed | moved | made_from_takings

test "a count that's dated by hand follows the takings of its minute, and a receipt precedes it"
    with test_tabs {
  play(() => {
    (_, (ann, _)) = (open_book(), invited("Ann"))
    _ = count(ann, "03-01 08:00", 100, [])
    wait_until("13:00", 30s)
    _ = ann.send(Server.entries.add(Entry { kind: :takings, amount: 200 }))
    wait_until("13:05")
    tab = fill_in_count(ann, "13:00", "300")
    expect outlook_in(tab) == "The book expects £300.00, so that's balanced."

    counting = each(Counting.all)
    tab.click(if counting is :typed { "Write it in" } else { "Cancel" })
    if counting is not :typed {
      (when, kind) = if counting is :moved {
        ("03-01 12:00", Kind.count)
      } else {
        ("03-01 13:00", :takings)
      }

      slip = enter(ann, when, kind, 300)
      _ = ann.send(Server.entries.correct(slip, dated("03-01 13:00", :count, 300)))
      tab.reload()
    }

    expect today(tab, ".what p > b") == ["Count", "Takings", "Count"]
    expect today(tab, ".stamp") == ["balanced"] and held(tab) == "£300.00"

    _ = enter(ann, "03-01 13:00", :payout(:milk), 5)
    tab.reload()
    expect today(tab, ".what p > b") == ["Count", "Milk and dairy", "Takings", "Count"]
    expect today(tab, ".stamp") == ["£5.00 over"] and held(tab) == "£300.00"
  })
}

// Ann counts at 08:00, and Bo as "just now" at 13:00 and 30 seconds. Returns them, and his count.
fn counted_at_one() -> (TestClient, TestClient, Text) {
  Cafe { ann, bo, .. } = open_cafe()
  _ = count(ann, "03-01 08:00", 100, [])
  wait_until("13:00", 30s)
  bos = bo.send(Server.entries.add(Entry { kind: :count, amount: 100 }))
  (ann, bo, bos)
}

test "a count can't be dated by hand in a minute that already has one" with test_tabs {
  play(() => {
    (ann, _, _) = counted_at_one()
    wait_until("13:05")
    other = enter(ann, "03-01 12:00", :count, 100)
    expect ann.send(Server.entries.correct(other, dated("03-01 13:00", :count, 100))) fails e
      and e.message == already_counted

    tab = fill_in_count(ann, "13:00", "100")
    expect outlook_in(tab) == "That minute already has a count, so this one can't go there."
    tab.click("Write it in")
    expect tab.has_text(css("dialog"), already_counted)
    tab.type("Time", "13:01")
    expect outlook_in(tab) == "The book expects £100.00, so that's balanced."
    tab.click("Write it in")
    expect today(tab, ".time") == ["8:00 AM", "12:00 PM", "1:00 PM", "1:01 PM"]
  })
}

test "two counts that are \"just now\" can share a minute, and one that's corrected keeps its time"
    with test_tabs {
  play(() => {
    (_, bo, first) = counted_at_one()
    wait_until("13:00", 40s)
    _ = bo.send(Server.entries.add(Entry { kind: :takings, amount: 7 }))
    wait_until("13:00", 50s)
    _ = bo.send(Server.entries.add(Entry { kind: :count, amount: 107 }))
    wait_until("13:05")
    _ = bo.send(Server.entries.correct(first, dated("03-01 13:00", :count, 99)))
    tab = bo.open_tab("/")
    expect today(tab, ".what p > b") == ["Count", "Count", "Takings", "Count"]
    expect today(tab, ".stamp") == ["£1.00 short", "£1.00 over"]
  })
}

test "a correction keeps its time in the hour that the clocks repeat" with test_tabs {
  play(() => {
    // London's clocks go back at 01:00 UTC, so this is the second 01:30 there.
    wait(date("2027-10-31").start_of_day() + 90m + 10s - Clock.now())
    beth = open_book(zone: "Europe/London", first_day: "2027-10-31")
    _ = enter(beth, "10-31 01:45", :count, 100)
    _ = beth.send(Server.entries.add(Entry { kind: :payout(:milk), amount: 30 }))
    tab = beth.open_tab("/")
    tab.click("Change Milk and dairy, £30.00, Sun Oct 31, 1:30 AM")
    tab.click("Correct…")
    tab.type("Amount paid (£)", "3")
    expect tab.value("Time") == "01:30"
    tab.click("Write it in")
    expect tab.texts(css("li .time")) == ["1:45 AM", "1:30 AM", "1:30 AM"]
    expect tab.texts(css("li .out")) == ["£30.00", "£3.00"] and held(tab) == "£97.00"
  })
}

test "takings that are made a count can share another's minute, unless they were dated by hand"
    with test_tabs {
  play(() => {
    Cafe { ann, bo, .. } = open_cafe()
    _ = count(ann, "03-01 08:00", 100, [])
    wait_until("13:00", 10s)
    _ = bo.send(Server.entries.add(Entry { kind: :count, amount: 100 }))
    wait(20s)
    when = each(none, some(local("03-01 13:00")))
    takings = ann.send(Server.entries.add(Entry { kind: :takings, amount: 95, when }))
    correcting = Server.entries.correct(takings, dated("03-01 13:00", :count, 95))
    if when is not none {
      expect ann.send(correcting) fails e and e.message == already_counted
      return
    }

    _ = ann.send(correcting)
    tab = ann.open_tab("/")
    expect today(tab, ".what p > b") == ["Count", "Count", "Count"]
    expect today(tab, ".stamp") == ["balanced", "£5.00 short"] and held(tab) == "£95.00"
  })
}

test "a count in the first count's minute has no preview, and is refused" with test_tabs {
  play(() => {
    beth = open_book()
    _ = enter(beth, "03-01 08:00", :count, 100)
    tab = beth.open_tab("/")
    tab.click("Count the drawer")
    expect outlook_in(tab) == "Count every note and coin, and enter just what you find."
    tab.type("Cash in the drawer (£)", "100")
    backdate(tab, "2027-03-01", "08:00")
    expect outlook_in(tab) == ""
    tab.click("Write it in")
    expect tab.has_text(css("dialog"), already_counted)
    tab.type("Time", "08:01")
    expect outlook_in(tab) == "The book expects £100.00, so that's balanced."
  })
}

// ## A leaver's lines

fn by_and_struck_by(who: TestClient, month: YearMonth) -> List<Text> {
  downloaded(who, month).map(row => row.joined(["By", "Struck out by"]))
}

test "a bookkeeper strikes out a leaver's slip, in her own name and with a reason" with test_tabs {
  play(() => {
    (beth, (ann, ann_id), (cy, cy_id)) = (open_book(), invited("Ann"), invited("Cy"))
    _ = count(ann, "02-23 08:00", 100, [])
    slip = count(cy, "02-23 13:00", 1_000, [cy_id])
    anns = count(ann, "02-23 17:00", 100, [ann_id])
    striking = Server.entries.strike_out(slip, "Typed 1,000 for 100")
    expect beth.send(striking) fails e and e.kind is :forbidden

    beth.send(Server.people.set_disabled(cy_id, true))
    expect ann.send(striking) fails e and e.kind is :forbidden
    expect beth.send(Server.entries.strike_out(anns, "Why not")) fails e and e.kind is :forbidden
    expect beth.send(Server.entries.correct(slip, dated("02-23 13:00", :count, 100))) fails e
      and e.kind is :forbidden
    expect beth.send(Server.entries.strike_out(slip, each("", "   ", "\u{a0}"))) fails e
      and e.message == "Say why you're striking out their line."

    beth.send(striking)
    tab = ann.open_tab("/")
    expect on_tuesday(tab, ".stamp") == ["balanced"]
    expect on_tuesday(tab, "del") == ["Count", "£1,000.00"]
    expect on_tuesday(tab, "small")[1]
      == "Cy · entered Mon Mar 1, 9:00 AM · struck out by Beth, Mon Mar 1, 9:00 AM: Typed 1,000 for 100"
    expect beth.send(Server.duty.report(february)).crews.values() == [["Ann", "Cy"]]
    expect by_and_struck_by(ann, february) == ["Ann|", "Cy|Beth", "Ann|"]
  })
}

test "she can only while the account is disabled and the month is open, and it isn't undone" {
  play(() => {
    (beth, (cy, cy_id)) = (open_book(), invited("Cy"))
    ids = ["02-23 09:00", "03-01 07:00", "03-01 08:00"].map(
      when => enter(cy, when, :payout(:milk), 3)
    )
    close_month(beth, february)
    beth.send(Server.people.set_disabled(cy_id, true))
    expect beth.send(Server.entries.strike_out(ids[0], "No receipt")) fails e
      and e.message.starts_with("That month has been closed")
    beth.send(Server.entries.strike_out(ids[1], "No receipt"))
    expect beth.send(Server.entries.strike_out(ids[1], "Again")) fails e
      and e.message.contains("already been corrected or struck out")

    beth.send(Server.people.set_disabled(cy_id, false))
    kill()
    start([])
    expect beth.send(Server.entries.strike_out(ids[2], "No receipt")) fails e
      and e.kind is :forbidden
    signed_in("Cy").send(Server.entries.strike_out(ids[2], ""))
    expect by_and_struck_by(beth, february) == ["Cy|"]
    expect by_and_struck_by(beth, march) == ["Cy|Beth", "Cy|Cy"]
  })
}

test "the ledger offers her a leaver's open lines to strike out, and none to correct"
    with test_tabs {
  play(() => {
    (beth, (ann, _), (cy, cy_id)) = (open_book(), invited("Ann"), invited("Cy"))
    for when in ["02-28 23:59", "03-01 00:00", "03-01 08:00"] { _ = enter(cy, when, :takings, 5) }
    _ = enter(ann, "03-01 08:30", :takings, 7)
    close_month(beth, february)
    (tab, menus) = (beth.open_tab("/"), css(".more button"))
    expect tab.count(menus) == 0
    beth.send(Server.people.set_disabled(cy_id, true))
    expect becomes_true(5s, () => tab.count(menus) == 2)
    expect ann.open_tab("/").count(menus) == 1  // That is her own line.

    tab.click("Change Takings, £5.00, Mon Mar 1, 8:00 AM")
    expect not tab.is_visible("Correct…")
    tab.click("Strike out…")
    tab.click("Strike it out")
    expect tab.is_visible("Say why you're striking out their line.")
    tab.type("Why", "Entered twice")
    tab.click("Strike it out")
    expect tab.has_text(css("#day-2027-03-01"), "struck out by Beth, 9:00 AM: Entered twice")
    expect tab.count(menus) == 1 and tab.count(css("dialog")) == 0

    beth.send(Server.people.set_disabled(cy_id, false))
    expect becomes_true(5s, () => tab.count(menus) == 0)
  })
}

test "it offers them in an earlier week too, from its first minute to its last" with test_tabs {
  play(() => {
    (beth, (cy, cy_id)) = (open_book(), invited("Cy"))
    for when in ["02-16 00:00", "02-22 23:59"] { _ = enter(cy, when, :takings, 5) }
    beth.send(Server.people.set_disabled(cy_id, true))
    tab = beth.open_tab("/")
    tab.click("Earlier")
    expect tab.count(css(".more button")) == 2
  })
}

test "the spreadsheet says that a corrected line was struck out by its author" {
  play(() => {
    (beth, (ann, _)) = (open_book(), invited("Ann"))
    id = enter(ann, "02-23 09:00", :takings, 5)
    _ = ann.send(Server.entries.correct(id, dated("02-23 10:00", :takings, 6)))
    expect by_and_struck_by(beth, february) == ["Ann|Ann", "Ann|"]
  })
}

// ## Who was on duty

test "a count names who was on duty, which its author can correct" with test_tabs {
  play(() => {
    cafe = tuesday()
    cafe.beth.send(Server.people.set_disabled(invited("Cy").1, true))
    tab = cafe.ann.open_tab("/")
    tab.click("Count the drawer")
    expect tab.texts(css(".duty label")) == ["Beth", "Ann", "Bo"]
    expect tab.is_checked("Ann") and not tab.is_checked("Bo")
    tab.type("Cash in the drawer (£)", "120")
    tab.click("Write it in")

    for (was_ticked, other) in [("Ann", "Bo"), ("Bo", "Ann")] {
      tab.click("Change Count, £120.00, Mon Mar 1, 9:00 AM")
      tab.click("Correct…")
      expect tab.is_checked(was_ticked) and not tab.is_checked(other)
      tab.click(was_ticked)
      tab.click(other)
      tab.click("Write it in")
    }
  })
}

test "someone who has left can be taken off a count that named them by mistake" with test_tabs {
  play(() => {
    (beth, (_, cy_id)) = (open_book(), invited("Cy"))
    _ = beth.send(Server.entries.add(Entry { ..dated("02-23 08:00", :count, 5), on_duty: [cy_id] }))
    beth.send(Server.people.set_disabled(cy_id, true))
    tab = beth.open_tab("/")
    tab.click("Change Count, £5.00, Tue Feb 23, 8:00 AM")
    tab.click("Correct…")
    expect tab.texts(css(".duty label")) == ["Beth", "Cy"]
    tab.click("Cy")
    tab.click("Beth")
    tab.click("Write it in")
    expect on_tuesday(tab, ".crew") == ["On duty: Cy", "On duty: Beth"]
  })
}

type Standing = working | invited | disabled | withdrawn

fn invite_cy(beth: TestClient) -> Text {
  beth.send(Server.people.invite("Cy", "cy@example.com", :staff))
  copy beth.send(Server.people.colleagues())[1].id
}

fn bring_cy_to(standing: Standing, beth: TestClient, cy_id: Text) {
  match standing {
    :working => _ = invited("Cy")
    :invited => {}
    :disabled => beth.send(Server.people.set_disabled(cy_id, true))
    :withdrawn => beth.send(Server.people.withdraw(cy_id))
  }
}

test "a count's correction shows every name that it will save, whatever has become of them"
    with test_tabs {
  play(() => {
    (beth, standing, is_named) = (open_book(), each(Standing.all), each(true, false))
    cy_id = invite_cy(beth)
    _ = count(beth, "02-23 08:00", 5, if is_named { [cy_id] } else { [] })
    bring_cy_to(standing, beth, cy_id)

    tab = beth.open_tab("/")
    tab.click("Change Count, £5.00, Tue Feb 23, 8:00 AM")
    tab.click("Correct…")
    tab.click("Beth")
    ticked = tab.texts(css(".duty label")).filter(name => tab.is_checked(name))
    tab.click("Write it in")
    expect on_tuesday(tab, ".crew")[1] == "On duty: {ticked.join(" and ")}"
    expect ticked.has("Cy") == is_named
  })
}

test "the form saves just the ticks that it shows, whatever becomes of someone while it's open"
    with test_tabs {
  play(() => {
    (beth, standing) = (open_book(), each(Standing.all))
    (is_correction, is_named) = each((false, false), (true, false), (true, true))
    cy_id = invite_cy(beth)
    _ = count(beth, "03-01 08:00", 5, if is_named { [cy_id] } else { [] })
    tab = beth.open_tab("/")
    if is_correction {
      tab.click("Change Count, £5.00, Mon Mar 1, 8:00 AM")
      tab.click("Correct…")
      tab.click("Beth")
    } else {
      tab.click("Count the drawer")
    }

    tab.type("Cash in the drawer (£)", "6")
    if not is_named { tab.click("Cy") }
    bring_cy_to(standing, beth, cy_id)
    wait(5s)
    ticked = tab.texts(css(".duty label")).filter(name => tab.is_checked(name))
    expect ticked.has("Cy") == (is_named or standing is :working | :invited)
    tab.click("Write it in")
    expect today(tab, ".crew")[1] == "On duty: {ticked.join(" and ")}"
  })
}

test "nor does it save a tick unseen, or lose one, if the list of people is slow to come"
    with test_tabs {
  play(() => {
    tab = open_book().open_tab("/")
    tab.set_network(:late_request(20s), only: "/_calls/people/colleagues")
    tab.reload()
    expect becomes_true(1m, () => tab.is_visible("Count the drawer"))
    tab.click("Count the drawer")
    tab.type("Cash in the drawer (£)", "6")
    expect tab.texts(css(".duty label")) == ["Beth"] and tab.is_checked("Beth")
    tab.click("Write it in")
    tab.set_network(:ok)
    wait(1m)
    expect today(tab, ".crew") == ["On duty: Beth"]
  })
}

// What the line said before it was corrected to name Cy. It may have named him once, and since been
// corrected to another `entry`.
type Past = new_line | named_him | once_named_him(entry: Entry)

test "the server takes a name just if they work here, or the count that's corrected has it" {
  play(() => {
    (beth, standing) = (open_book(), each(Standing.all))
    past = each(
      Past.new_line,
      :named_him,
      :once_named_him(Entry { kind: :count, amount: 5 }),
      :once_named_him(Entry { kind: :takings, amount: 5 }),
    )
    cy_id = invite_cy(beth)
    var id = count(beth, "02-23 08:00", 5, [cy_id])
    if past is :once_named_him(entry) { id = beth.send(Server.entries.correct(id, entry)) }
    bring_cy_to(standing, beth, cy_id)

    naming = Entry { ..dated("02-23 09:00", :count, 6), on_duty: [cy_id] }
    call = if past is :new_line {
      Server.entries.add(naming)
    } else {
      Server.entries.correct(id, naming)
    }

    reply = beth.post_call(call)
    may_name = past is :named_him or standing is :working | :invited
    expect (reply.status() == 200, reply.contains("doesn't work here")) == (may_name, not may_name)
  })
}

test "someone who leaves while they're ticked in an open form isn't saved with the count"
    with test_tabs {
  play(() => {
    (beth, (ann, _), (_, cy_id)) = (open_book(), invited("Ann"), invited("Cy"))
    _ = count(ann, "03-01 08:00", 100, [])
    _ = count(ann, "03-01 09:00", 100, [cy_id])
    wait_until("13:00")
    tab = ann.open_tab("/")
    tab.click("Count the drawer")
    tab.type("Cash in the drawer (£)", "90")
    tab.click("Cy")
    beth.send(Server.people.set_disabled(cy_id, true))
    expect becomes_true(5s, () => tab.texts(css(".duty label")) == ["Beth", "Ann"])
    tab.click("Write it in")
    expect today(tab, ".crew") == ["On duty: nobody", "On duty: Cy", "On duty: Ann"]
    expect beth.send(Server.duty.report(march)).totals.map(it => (copy it.name, it.share))
      == [("Ann", 1_000), ("Cy", 0)]
  })
}

test "a count can't name someone who has left, unless it corrects one that already does"
    with test_tabs {
  play(() => {
    (beth, (ann, ann_id), (_, cy_id)) = (open_book(), invited("Ann"), invited("Cy"))
    beth.send(Server.people.invite("Di", "di@example.com", :staff))
    di_id = copy beth.send(Server.people.colleagues())[3].id
    _ = count(ann, "03-01 08:00", 100, [])
    with_cy = count(ann, "03-01 09:00", 100, [cy_id])
    wait_until("13:00")
    short = count(ann, "03-01 12:00", 90, [ann_id])
    beth.send(Server.people.set_disabled(cy_id, true))
    beth.send(Server.people.withdraw(di_id))

    for leaver in [copy cy_id, di_id] {
      entry = Entry { kind: :count, amount: 90, on_duty: [ann_id, leaver] }
      for call in [Server.entries.add(entry), Server.entries.correct(short, entry)] {
        expect ann.send(call) fails e
          and e.message == "Someone who's ticked as on duty doesn't work here."
      }
    }

    noted = Entry { ..dated("03-01 09:00", :count, 100, "Opening up"), on_duty: [cy_id] }
    _ = ann.send(Server.entries.correct(with_cy, noted))
    expect today(ann.open_tab("/"), ".crew")
      == ["On duty: nobody", "On duty: Cy", "On duty: Cy", "On duty: Ann"]
  })
}

test "a stranger can't be named as on duty" {
  play(() => {
    count = Entry { kind: :count, amount: 5, on_duty: ["someone"] }
    expect open_book().send(Server.entries.add(count)) fails e
      and e.message.contains("doesn't work here")
  })
}
