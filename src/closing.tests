import test_tabs { BrowserTab, css }
import server/scenarios { TestClient, becomes_true, kill, start }
import ./duty { DutyReport }
import ./entries { Entry }
import ./ledger { Day }
import ./main { play }
import ./months { Statement }
import ./people
import ./questions
import ./settling
import ./spreadsheet
import ./support/accounts { invited, signed_in }
import ./support/actions {
  ask_about, close_month, dated, enter, open_book, records, settle_as, revision_of,
}
import ./support/books { Cafe, four_counts, tuesday }
import ./support/dates { date, february, local, march }
import ./support/screens { confirm_with, held, sums, unexplained }

with scenarios

test "the bookkeeper closes a month, and staff see it settled" with test_tabs {
  play(() => {
    cafe = tuesday()
    (tab, staff) = (cafe.beth.open_tab("/months/2027-02"), cafe.bo.open_tab("/months/2027-02"))
    expect not staff.is_visible("Close February 2027")
    before = sums(tab)
    tab.click("Close February 2027")
    expect tab.has_text(css("dialog"), "£12.00 will stay unexplained.")
    tab.click("Close it for good")
    expect becomes_true(
      3s,
      () => staff.has_text(css("main"), "Beth closed this month on Mar 1, 2027."),
    )
    expect sums(staff) == before

    staff.click("Ledger")
    expect staff.count(css(".more button")) == 0 and staff.count(css(".badge", text: "Closed")) == 6
    expect held(staff) == "£129.00" and unexplained(staff) == ""
  })
}

// All that the bookkeeper is shown of February.
fn february_for(beth: TestClient) -> (Statement, DutyReport, Text, List<Day>) {
  (
    beth.send(Server.months.statement(february)),
    beth.send(Server.duty.report(february)),
    beth.send(Server.spreadsheet.of_month(february)),
    beth.send(Server.ledger.week(date("2027-02-28")))?.days else [],
  )
}

test "nobody can add to a closed month or alter it, even after a restart" {
  play(() => {
    cafe = tuesday()
    who = if each(true, false) { copy cafe.ann } else { copy cafe.beth }
    (old_line, new_line) =
      (enter(who, "02-28 23:59", :takings, 5), enter(who, "03-01 00:00", :takings, 5))
    close_month(cafe.beth, february)
    settled = (who.send(Server.months.statement(february)), february_for(cafe.beth))
    kill()
    start([])

    closed = "That month has been closed"
    expect enter(who, "02-28 23:59", :count, 5) fails e and e.message.starts_with(closed)
    expect who.send(Server.entries.strike_out(old_line, "")) fails e
      and e.message.starts_with(closed)
    for (id, when) in [(old_line, "03-01 08:00"), (new_line, "02-28 08:00")] {
      expect who.send(Server.entries.correct(id, dated(when, :takings, 5))) fails e
        and e.message.starts_with(closed)
    }

    _ = enter(who, "03-01 00:00", :count, 1)
    expect (who.send(Server.months.statement(february)), february_for(cafe.beth)) == settled
  })
}

test "a closed month's statement, shortages, spreadsheet and pages outlast the next month" {
  play(() => {
    (cafe, (cy, cy_id)) = (tuesday(), invited("Cy"))
    count = Entry { ..dated("02-28 17:00", :count, 120), on_duty: [cy_id] }
    moved = cy.send(Server.entries.add(count))
    _ = enter(cafe.ann, "02-28 12:00", :payout(:milk), 4)
    _ = enter(cafe.bo, "02-28 22:00", :count, 118)
    in_march = cy.send(Server.entries.correct(moved, Entry { ..count, when: local("03-01 00:00") }))
    close_month(cafe.beth, february)
    settled = february_for(cafe.beth)
    expect settled.1.totals.map(it => (copy it.name, it.share)) == [("Nobody named", 1_900)]

    // The count that left February is corrected again and struck out, and Cy leaves.
    again = cy.send(Server.entries.correct(in_march, dated("03-01 08:00", :count, 50)))
    expect february_for(cafe.beth) == settled
    cy.send(Server.entries.strike_out(again, ""))
    expect cafe.beth.send(Server.people.invite("Dee", "cy@example.com", :staff)) fails e
      and e.code == "taken"
    cafe.beth.send(Server.people.set_disabled(cy_id, true))
    _ = enter(cafe.ann, "03-01 00:00", :payout(:milk), 3)
    _ = enter(cafe.ann, "03-01 09:00", :count, 70)
    expect february_for(cafe.beth) == settled

    scenarios.wait(24h * 31)
    beth = signed_in("beth")
    close_month(beth, march)
    expect february_for(beth) == settled
  })
}

test "inviting someone again doesn't change whom a closed month's shortage is put down to" {
  play(() => {
    beth = open_book()
    beth.send(Server.people.invite("Cy", "cy@example.com", :staff))
    on_duty =
      beth.send(Server.people.colleagues()).filter(it => it.name == "Cy").map(it => copy it.id)
    _ = enter(beth, "02-23 08:00", :count, 100)
    _ = beth.send(Server.entries.add(Entry { ..dated("02-23 17:00", :count, 90), on_duty }))
    close_month(beth, february)
    settled = february_for(beth)
    expect beth.send(Server.people.invite("Ann", "cy@example.com", :staff)) fails e
      and e.message.starts_with("They were invited as Cy.")
    beth.send(Server.people.invite("Cy", "cy@example.com", :staff))
    beth.send(Server.people.withdraw(on_duty[0]))
    beth.send(Server.people.invite("Ann", "cy@example.com", :staff))
    expect february_for(beth) == settled
  })
}

test "only the bookkeeper closes months, in order, once each, and after they end" {
  play(() => {
    beth = open_book(first_day: "2027-01-20")
    january = YearMonth { year: 2027, month: 1 }
    expect close_month(invited("Ann").0, january) fails e and e.kind is :forbidden
    expect close_month(beth, february) fails e and e.message == "Close January 2027 first."
    expect beth.send(Server.months.list()).rows.map(it => it.status) == [:running, :waiting, :ready]
    close_month(beth, january)
    expect close_month(beth, january) fails e and e.message.contains("already been closed")
    close_month(beth, february)
    expect close_month(beth, march) fails e and e.message.contains("until it has ended")
  })
}

test "a month's page offers to close it as soon as the one before is closed" with test_tabs {
  play(() => {
    beth = open_book(first_day: "2027-01-15")
    tab = beth.open_tab("/months/2027-02")
    waiting = "You can close this month once the ones before it are closed."
    expect tab.is_visible(waiting) and not tab.is_visible("Close February 2027")
    close_month(beth, YearMonth { year: 2027, month: 1 })
    expect becomes_true(3s, () => tab.is_visible("Close February 2027"))
    expect not tab.is_visible(waiting)
  })
}

test "a month ends on the café's clock" {
  play(() => {
    beth = open_book(zone: "Pacific/Honolulu")  // It's 23:00 on February 28 there.
    expect close_month(beth, february) fails e and e.message.contains("until it has ended")
    scenarios.wait(1h)
    close_month(beth, february)
  })
}

test "a month isn't closed if it has changed since the bookkeeper looked" {
  play(() => {
    cafe = tuesday()
    id = enter(cafe.ann, "02-23 15:00", :payout(:milk), 8)
    seen = revision_of(cafe.beth, february)
    if each(true, false) {
      cafe.ann.send(Server.entries.strike_out(id, ""))
    } else {
      _ = enter(cafe.ann, "02-23 15:00", :payout(:milk), 1)
    }

    expect cafe.beth.send(Server.closing.close(seen)) fails e and e.code == "changed_elsewhere"
    close_month(cafe.beth, february)
  })
}

test "a form that was open when the month closed says so, and keeps its typing" with test_tabs {
  play(() => {
    cafe = tuesday()
    tab = cafe.ann.open_tab("/")
    tab.click("Add a receipt for Tue Feb 23, 1:00 PM to 5:00 PM")
    tab.type("Amount paid (£)", "8.40")
    tab.type("What for", "milk")
    close_month(cafe.beth, february)
    tab.click("Write it in")
    expect tab.has_text(css("dialog"), "That month has been closed, so nothing can be added.")
    expect tab.value("Amount paid (£)") == "8.40"
  })
}

// ## The month's last hours

const october = YearMonth { year: 2027, month: 10 }

const uncounted = "The drawer was last counted on Sun Oct 31, 1:00 PM. Count it before you close, in case money has gone since."

fn unbalanced(difference: Str) -> Text {
  "The stretch from Sun Oct 31, 1:00 PM to Mon Nov 1, 8:00 AM is {difference}. Closing shuts out this month's receipts for it."
}

// It's November 1, and the only count is £150.00, on October 31 at 13:00. Returns Beth and Ann.
fn first_of_november() -> (TestClient, TestClient) {
  scenarios.wait(24h * 245)
  (beth, ann) = (open_book(first_day: "2027-10-01"), invited("Ann").0)
  _ = enter(ann, "10-31 13:00", :count, 150)
  (beth, ann)
}

fn comes_to_say(tab: BrowserTab, warnings: List<Text>) -> Bool {
  becomes_true(3s, () => tab.texts(css(".last-hours")) == warnings)
}

test "the page and the confirmation both follow the stretch that runs over the month's end"
    with test_tabs {
  play(() => {
    (beth, ann) = first_of_november()
    tab = beth.open_tab("/months/2027-10")
    expect comes_to_say(tab, [uncounted])
    tab.click("Close October 2027")
    expect tab.has_text(css("dialog"), uncounted)

    _ = enter(ann, "11-01 08:00", :count, 140)
    expect comes_to_say(tab, [unbalanced("£10.00 short"), unbalanced("£10.00 short")])
    expect beth.send(Server.months.statement(october)).figures.short == 0
    expect ann.open_tab("/months/2027-10").count(css(".last-hours")) == 0

    tab.click("Cancel")
    _ = enter(ann, "10-31 15:00", :payout(:milk), 6)
    expect comes_to_say(tab, [unbalanced("£4.00 short")])
    _ = enter(ann, "10-31 15:00", :payout(:milk), 4)
    expect comes_to_say(tab, [])
    _ = enter(ann, "11-01 07:00", :payout(:milk), 1)
    expect comes_to_say(tab, [unbalanced("£1.00 over")])
  })
}

test "she may close in spite of the warning, and the shortage is the next month's" with test_tabs {
  play(() => {
    (beth, ann) = first_of_november()
    _ = enter(ann, "11-01 08:00", :count, 140)
    _ = enter(ann, "10-31 15:00", :payout(:milk), 6)
    tab = beth.open_tab("/months/2027-10")
    tab.click("Close October 2027")
    expect tab.has_text(css("dialog"), unbalanced("£4.00 short"))
    tab.click("Close it for good")
    expect tab.count(css(".last-hours, dialog")) == 0
    expect beth.send(Server.months.list()).rows.map(it => (it.status, it.short))
      == [(:running, 400), (:closed, 0)]
  })
}

test "nothing is said of the last hours if no count stands before the month's end" with test_tabs {
  play(() => {
    beth = open_book()
    beth.send(Server.entries.strike_out(enter(beth, "02-28 13:00", :count, 150), ""))
    if each(true, false) { _ = enter(beth, "03-01 00:00", :count, 140) }
    tab = beth.open_tab("/months/2027-02")
    tab.click("Close February 2027")
    expect tab.count(css(".last-hours")) == 0
  })
}

// ## Questions and settlements

test "a settlement that's made or undone in that month makes her look again" {
  play(() => {
    (Cafe { beth, .. }, ends) = four_counts()
    settle_as(beth, :written_off, ends[..1])
    seen = revision_of(beth, february)
    (settles, undoes) = each((true, false), (false, true), (true, true))
    if settles { settle_as(beth, :written_off, ends[2..]) }
    if undoes {
      beth.send(Server.settling.undo(records(beth)[if settles { 1 } else { 0 }].id))
    }

    expect beth.send(Server.closing.close(seen)) fails e and e.code == "changed_elsewhere"
    close_month(beth, february)
  })
}

test "questions and answers only update the confirmation, and a later month's change nothing"
    with test_tabs {
  play(() => {
    (Cafe { beth, ann, ann_id, .. }, ends) = four_counts()
    in_march = enter(ann, "03-01 08:00", :count, 80)
    tab = beth.open_tab("/months/2027-02")
    tab.click("Close February 2027")
    ids = (ends + [in_march]).map(id => ask_about(beth, id, ann_id, "Why?"))
    ann.send(Server.questions.answer(ids[0], "Wrong change"))
    settle_as(beth, :written_off, [in_march])
    left_open = "£15.20 will stay unexplained. 2 questions will stay unanswered."
    expect becomes_true(3s, () => tab.is_visible(left_open))
    tab.click("Close it for good")
    expect tab.is_visible("Closed") and ann.send(Server.questions.waiting()).size == 1
  })
}

test "closing a month freezes its questions and settlements, and the next can still be settled"
    with test_tabs {
  play(() => {
    scenarios.wait(24h * 245)
    (beth, (ann, ann_id)) = (open_book(first_day: "2027-10-01"), invited("Ann"))
    _ = enter(ann, "10-31 08:00", :count, 150)
    (short, over) = (enter(ann, "10-31 17:00", :count, 130), enter(ann, "11-01 08:00", :count, 150))
    expect settle_as(beth, :miscount, [short, over]) fails e
      and e.message == "Those stretches belong to different months."
    question = ask_about(beth, short, ann_id, "Was it counted twice?")
    (tab, anns) = (beth.open_tab("/months/2027-10"), ann.open_tab("/"))
    tab.click("Close October 2027")
    expect tab.is_visible("£20.00 will stay unexplained. 1 question will stay unanswered.")
    tab.click("Cancel")
    tab.click("Tick Sun Oct 31, 8:00 AM to 5:00 PM")
    tab.click("Write off…")
    confirm_with(tab, "Probably miscounted")
    tab.click("Close October 2027")
    expect tab.is_visible("No shortage will stay unexplained. 1 question will stay unanswered.")
    expect anns.count(css(".waiting")) == 1
    tab.click("Close it for good")
    expect tab.is_visible("Never answered") and tab.count(css("#settled button")) == 0
    expect becomes_true(3s, () => anns.count(css(".waiting")) == 0)

    closed = october_for(beth)
    refusal = "That month has been closed"
    expect ann.send(Server.questions.answer(question, "Yes")) fails e
      and e.message.starts_with(refusal)
    expect beth.send(Server.settling.undo(closed.2[0].id)) fails e
      and e.message.starts_with(refusal)
    settle_as(beth, :written_off, [over])
    expect october_for(beth) == closed
  })
}

fn october_for(beth: TestClient) -> (Statement, List<questions.Exchange>, List<settling.Record>) {
  (
    beth.send(Server.months.statement(october)),
    beth.send(Server.questions.of_month(october)),
    beth.send(Server.settling.of_month(october)),
  )
}
