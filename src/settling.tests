import tasks
import test_tabs { BrowserTab, css }
import server/scenarios { TestClient, becomes_true }
import ../share/money { Amount }
import ./duty
import ./entries
import ./main { play }
import ./support/accounts { invited }
import ./support/actions {
  ask_about, close_month, count, dated, enter, fates, open_book, records, seen, settle_as,
}
import ./support/books { Cafe, four_counts, open_cafe }
import ./support/dates { february }
import ./support/downloads { downloaded }
import ./support/screens { confirm_with, held, on_tuesday, splits, sums, unexplained }

with scenarios

test "stretches that are written off together are each a settlement, which any bookkeeper can undo" {
  play(() => {
    (Cafe { beth, ann, .. }, ends) = four_counts()
    expect settle_as(ann, each(Way.written_off, :miscount), ends[..2]) fails e
      and e.kind is :forbidden
    settle_as(beth, :written_off, ends[..2])
    made = records(beth)
    expect made.map(it => (it.gaps[0].difference, copy it.note))
      == [(-20, "Wrong change"), (50, "Wrong change")]
    expect records(ann) fails e and e.kind is :forbidden

    undoing = Server.settling.undo(made[0].id)
    expect ann.send(undoing) fails e and e.kind is :forbidden
    invited("Dee", :bookkeeper).0.send(undoing)
    expect beth.send(undoing) fails e and e.message.contains("already lapsed or been undone")
    expect seen(ann, ends).value.map(it => it.settled is not none) == [false, true, false]
    settle_as(beth, :written_off, ends[..1])
    expect fates(beth) == ["undone by Dee", "stands", "stands"]
  })
}

test "if one of the stretches can't be written off, none is" {
  play(() => {
    (Cafe { beth, ann, ann_id, .. }, ends) = four_counts()
    settle_as(beth, :written_off, ends[2..])
    (balanced, in_march) =
      (enter(ann, "02-23 18:00", :count, 85.30), enter(ann, "03-01 08:00", :count, 80))
    for (other, refusal) in [
      (ends[0], "Choose each stretch once."),
      (ends[2], "That stretch is already settled."),
      (balanced, "That stretch balances."),
      (in_march, "Those stretches belong to different months."),
    ] {
      expect settle_as(beth, :written_off, [ends[0], other]) fails e and e.message == refusal
    }

    expect settle_as(beth, :written_off, []) fails e and e.message == "Choose a stretch."
    expect ask_about(beth, ends[2], ann_id, "Why?") fails e
      and e.message.contains("already settled")
    expect fates(beth) == ["stands"]
  })
}

test "a miscount is two stretches that share a count, one short and one over" {
  play(() => {
    (Cafe { beth, ann, .. }, ends) = four_counts()
    short_again = enter(ann, "02-23 18:00", :count, 80)
    wrong: List<List<Text>> = [
      [ends[0], ends[2]],
      [ends[1], short_again],
      [ends[2], short_again],
      [ends[0]],
      ends,
    ]

    for picked in wrong {
      expect settle_as(beth, :miscount, picked) fails e
        and e.message.starts_with("A miscount is two")
    }

    settle_as(beth, :miscount, [ends[2], ends[1]])
    expect records(beth).map(it => it.gaps.map(gap => gap.difference)) == [[50, -1_500]]
    expect settle_as(beth, :miscount, ends[..2]) fails e and e.message.contains("already settled")
    beth.send(Server.settling.undo(records(beth)[0].id))
    expect seen(ann, ends).value.all(it => it.settled is none)
  })
}

test "nothing is settled if a stretch has changed since she looked" {
  play(() => {
    (Cafe { beth, ann, .. }, ends) = four_counts()
    gaps = seen(beth, [ends[0], ends[2]])
    _ = match each(0..4) {
      0 => enter(ann, "02-23 15:00", :payout(:milk), 6)
      1 => enter(ann, "02-23 15:00", :count, 100.30)
      2 => ann.send(Server.entries.correct(ends[1], dated("02-23 12:00", :count, 100.30, "Noon")))
      else =>
        ann.send(Server.entries.correct(ends[2], dated("02-23 17:00", :count, 85.30, "Close")))
    }

    expect beth.send(Server.settling.write_off(gaps, "Gone")) fails e
      and e.code == "changed_elsewhere"
    expect fates(beth).is_empty()
  })
}

test "of two bookkeepers who write off a stretch at once, just one does" {
  play(() => {
    (Cafe { beth, .. }, ends) = four_counts()
    bookkeepers = [copy beth, invited("Dee", :bookkeeper).0]
    writing_off = Server.settling.write_off(seen(beth, ends[2..]), "Gone")
    simulate(only: [], () => {
      replies = tasks.map_index(2, i => bookkeepers[i].post_call(writing_off))
      expect replies.count(it => it.status() == 200) == 1
        and replies.count(it => it.contains("Look again.")) == 1
      expect records(beth).map(it => copy it.by)
        == [if replies[0].status() == 200 { "Beth" } else { "Dee" }]
    })
  })
}

test "several write-offs are saved whole and once, even if the server crashes or its disk fails" {
  play(() => {
    (Cafe { beth, .. }, ends) = four_counts()
    same_call = beth.with_header("idempotency-key", "the-write-off")
    writing_off = Server.settling.write_off(seen(beth, ends), "Gone")
    _ = simulate(() => same_call.post_call(writing_off))
    same_call.send(writing_off)
    expect fates(beth) == ["stands", "stands", "stands"]
  })
}

test "nothing is settled or undone in a closed month" {
  play(() => {
    (Cafe { beth, .. }, ends) = four_counts()
    settle_as(beth, :written_off, ends[2..])
    close_month(beth, february)
    closed = "That month has been closed"
    expect settle_as(beth, each(Way.written_off, :miscount), ends[..2]) fails e
      and e.message.starts_with(closed)
    expect beth.send(Server.settling.undo(records(beth)[0].id)) fails e
      and e.message.starts_with(closed)
  })
}

// ## On the page

fn settled_column(who: TestClient) -> List<Text> {
  downloaded(who).map(row => row.under("Settled"))
}

fn duty_totals(tab: BrowserTab) -> List<Text> { tab.texts(css("#duty tbody td")) }

test "everyone sees what's written off leave the unexplained, and no money move" with test_tabs {
  play(() => {
    (Cafe { beth, ann, .. }, ends) = four_counts()
    (ledger, month, office) =
      (ann.open_tab("/"), ann.open_tab("/months/2027-02"), beth.open_tab("/months/2027-02"))
    before = sums(month)
    settle_as(beth, :written_off, ends[..2])
    expect becomes_true(3s, () => unexplained(ledger) == "£15.00 short")
    expect ledger.texts(css(".gaps .stamp")) == ["£15.00 short"] and held(ledger) == "£85.30"
    ledger.resize(360, 740)  // Only a phone has this link.
    expect ledger.texts(css(".drawer a")) == ["£15.00 is still unexplained"]
    expect on_tuesday(ledger, ".settled") == ["Written off by Beth", "Written off by Beth"]

    expect becomes_true(3s, () => month.texts(css(".to-ask .stamp")) == ["£15.00 short"])
    expect month.texts(css("#settled .stamp")) == ["£0.20 short", "£0.50 over"]
    expect month.texts(css("#settled p")) == ["Written off by Beth", "Written off by Beth"]
    expect sums(month) == before and before[6..8] == ["−£15.20", "£0.50"]
    expect splits(month) == ["£0.00", "£0.20", "£15.00", "£0.00", "£0.50", "£0.00"]
    expect duty_totals(office) == ["Ann", "3", "2", "£15.20", "£15.20", "£0.50"]
    expect settled_column(ann) == ["", "Written off", "Written off", ""]

    beth.send(Server.settling.undo(records(beth)[0].id))
    expect becomes_true(3s, () => unexplained(ledger) == "£15.20 short")
    expect becomes_true(3s, () => month.texts(css("#settled .stamp")) == ["£0.50 over"])
  })
}

// Ann's morning is £20.00 short, and Bo counts `found` in the afternoon. Also returns the ids of
// the counts that end those stretches.
fn miscounted_at_one(found: Amount = 149.80) -> (Cafe, List<Text>) {
  cafe = open_cafe()
  Cafe { ann, ann_id, bo, bo_id, .. } = cafe
  _ = count(ann, "02-23 08:00", 150, [ann_id])
  ends: List<Text> = [
    count(ann, "02-23 13:00", 130, [ann_id]),
    count(bo, "02-23 17:00", found, [bo_id]),
  ]
  (cafe, ends)
}

test "a miscount comes off both people's totals, apart from the rest that's written off"
    with test_tabs {
  play(() => {
    (Cafe { beth, ann, .. }, ends) = miscounted_at_one()
    settle_as(beth, :miscount, ends)
    (ledger, office) = (ann.open_tab("/"), beth.open_tab("/months/2027-02"))
    expect ledger.is_visible("Nothing. Whatever was short or over is settled.")
    expect on_tuesday(ledger, ".settled")
      == ["Settled as a miscount by Beth", "Settled as a miscount by Beth"]
    expect office.is_visible("None. Whatever was short or over is settled.")
    expect office.texts(css("#settled .how")) == [
      "Settled as a miscount by Beth: £19.80 miscounted, and £0.20 written off",
      "Settled as a miscount by Beth: £19.80 miscounted, and £0.00 written off",
    ]
    expect sums(office)[6..8] == ["−£20.00", "£19.80"]
    expect splits(office) == ["£19.80", "£0.20", "£0.00", "£19.80", "£0.00", "£0.00"]
    expect duty_totals(office)
      == ["Ann", "1", "1", "£0.20", "£0.20", "£0.00", "Bo", "1", "0", "£0.00", "£0.00", "£0.00"]
    expect settled_column(ann) == ["", "Miscount", "Miscount"]
  })
}

test "nobody came up short if the whole shortage was a miscount" {
  play(() => {
    (found, bos_surplus) = each((Amount(150), 0), (Amount(151), 100))
    (Cafe { beth, .. }, ends) = miscounted_at_one(found)
    settle_as(beth, :miscount, ends)
    expect beth.send(Server.duty.report(february)).totals
        .map(it => (it.short_stretches, it.short, it.over))
      == [(0, 0, 0), (0, 0, bos_surplus)]
  })
}

test "what late entries have explained, and the warning of the last hours, ignore settlements"
    with test_tabs {
  play(() => {
    (Cafe { beth, ann, .. }, _) = four_counts()
    overnight = enter(ann, "03-01 08:00", :count, 75.30)
    _ = enter(ann, "02-28 12:00", :payout(:milk), 6)
    settle_as(beth, :written_off, [overnight])
    tab = beth.open_tab("/")
    expect tab.is_visible("Late entries have explained £6.00.")
    expect tab.texts(css(".page .was")) == ["was £10.00 short"]
    tab.visit("/months/2027-02")
    expect tab.has_text(css(".last-hours"), "is £4.00 short.")
  })
}

fn tick(tab: BrowserTab, times: [Str]) {
  for span in times { tab.click("Tick Tue Feb 23, {span}") }
}

test "she ticks two stretches, writes them off with one note, and undoes the first" with test_tabs {
  play(() => {
    (Cafe { beth, ann, .. }, _) = four_counts()
    tab = beth.open_tab("/months/2027-02")
    expect tab.is_disabled("Write off…")
    tick(tab, ["8:00 AM to 10:00 AM", "12:00 PM to 5:00 PM"])
    expect tab.is_disabled("Miscount…")
    tick(tab, ["12:00 PM to 5:00 PM", "10:00 AM to 12:00 PM"])
    tab.click("Write off…")
    expect tab.has_text(css(".outcome"), "This writes off £0.20 short and £0.50 over,")
    confirm_with(tab, " ")
    expect tab.is_visible("Write something, in up to 500 characters.")
    confirm_with(tab, "Wrong change")
    expect tab.count(css("dialog")) == 0 and tab.texts(css(".to-ask .stamp")) == ["£15.00 short"]
    expect tab.texts(css("#settled .remark")) == ["Wrong change", "Wrong change"]

    tab.click("Undo the settlement of Tue Feb 23, 8:00 AM to 10:00 AM")
    tab.click("Undo it")
    expect splits(tab) == ["£0.00", "£0.00", "£15.20", "£0.00", "£0.50", "£0.00"]
    expect tab.is_disabled("Write off…")
    expect tab.texts(css("#ended li > *")) == [
      "Tue Feb 23, 8:00 AM to 10:00 AM · £0.20 short",
      "Written off by Beth on Mon Mar 1, 9:00 AM",
      "Wrong change",
      "Undone by Beth on Mon Mar 1, 9:00 AM",
    ]

    staff = ann.open_tab("/months/2027-02")
    expect not staff.screen().contains("Wrong change")
    expect staff.count(css("#ended, #settled button, .to-ask input, .settle")) == 0
  })
}

test "she sees both sums of a miscount first, and still sees it once it has lapsed" with test_tabs {
  play(() => {
    (Cafe { beth, bo, .. }, _) = miscounted_at_one()
    tab = beth.open_tab("/months/2027-02")
    tick(tab, ["8:00 AM to 1:00 PM", "1:00 PM to 5:00 PM"])
    tab.click("Miscount…")
    expect tab.texts(css(".outcome")) == [
      "£19.80 is a miscount in each, and leaves the totals by who was on duty. The other £0.20 short is written off.",
    ]
    confirm_with(tab, "Two notes stuck together")
    expect tab.count(css("#settled li")) == 2

    milk = enter(bo, "02-23 15:00", :payout(:milk), 5)
    expect becomes_true(
      3s,
      () => tab.texts(css(".to-ask .stamp")) == ["£20.00 short", "£24.80 over"],
    )
    expect becomes_true(3s, () => duty_totals(tab)[..4] == ["Ann", "1", "1", "£20.00"])
    bo.send(Server.entries.strike_out(milk, ""))
    expect becomes_true(
      3s,
      () => tab.texts(css(".to-ask .stamp")) == ["£20.00 short", "£19.80 over"],
    )
    expect tab.count(css("#settled")) == 0
      and tab.texts(css("#ended li > *")) == [
        "Tue Feb 23, 8:00 AM to 1:00 PM · £20.00 short",
        "Tue Feb 23, 1:00 PM to 5:00 PM · £19.80 over",
        "Settled as a miscount by Beth on Mon Mar 1, 9:00 AM",
        "Two notes stuck together",
        "Lapsed on Mon Mar 1, 9:00 AM",
      ]

    tick(tab, ["8:00 AM to 1:00 PM", "1:00 PM to 5:00 PM"])
    tab.click("Miscount…")
    confirm_with(tab, "The milk was a slip")
    expect fates(beth) == ["lapsed", "stands"]
  })
}

test "a receipt that arrives after she has ticked makes her look again" with test_tabs {
  play(() => {
    (Cafe { beth, ann, .. }, _) = four_counts()
    tab = beth.open_tab("/months/2027-02")
    tick(tab, ["8:00 AM to 10:00 AM", "10:00 AM to 12:00 PM", "12:00 PM to 5:00 PM"])
    (is_open_by_then, has_reached_her) = each((true, true), (true, false), (false, true))
    if is_open_by_then { tab.click("Write off…") }
    _ = enter(ann, "02-23 15:00", :payout(:milk), 6)
    if has_reached_her { scenarios.wait(3s) }
    if not is_open_by_then { tab.click("Write off…") }
    confirm_with(tab, "Gone")
    scenarios.wait(5s)
    expect tab.has_text(css("dialog"), "has changed since") and fates(beth).is_empty()
    expect tab.texts(css(".picked .stamp")) == ["£9.00 short", "£0.20 short", "£0.50 over"]

    tab.click("Settle")
    expect records(beth).map(it => it.gaps[0].difference) == [-20, 50, -900]
  })
}

test "a shortage that three people share stays in their totals when it's written off with a list"
    with test_tabs {
  play(() => {
    (beth, (ann, ann_id)) = (open_book(), invited("Ann"))
    _ = count(ann, "02-23 08:00", 100, [])
    _ = count(ann, "02-23 13:00", 90, [ann_id, invited("Bo").1, invited("Cy").1])
    tab = beth.open_tab("/months/2027-02")
    before = duty_totals(tab)
    expect before.chunks(6).map(row => copy row[0]).sorted() == ["Ann", "Bo", "Cy"]
    expect before.chunks(6).map(row => "{row[3]} {row[4]}")
      == ["£10.00 £3.34", "£10.00 £3.33", "£10.00 £3.33"]

    note = "Two causes:\n- milk\n- window cleaner"
    tick(tab, ["8:00 AM to 1:00 PM"])
    tab.click("Write off…")
    confirm_with(tab, note)
    expect duty_totals(tab) == before and records(beth).map(it => copy it.note) == [note]

    // `texts` gives each line break as a space.
    expect tab.texts(css("#settled .remark")) == [note.replace("\n", " ")]
    expect downloaded(beth)[1].ending()
      == "Written off|Ann; Bo; Cy|Two causes:\n'- milk\n'- window cleaner"
  })
}
