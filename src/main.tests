// Scenes run the real main on a simulated network, disk and clock. The ones here are about what
// happens between people, and when the network or the server fails.
import tasks
import test_tabs { css }
import server/scenarios { TestClient, wait }
import ./closing
import ./entries
import ./ledger
import ./months
import ./people
import ./summary { Summary }
import ./support/accounts { invited }
import ./support/actions { dated, enter, open_book, revision_of }
import ./support/books { four_counts, tuesday }
import ./support/dates { february }
import ./support/screens { fill_in_payout, held, on_tuesday }

with scenarios

// Starts the server and runs a scene. It begins on Monday 2027-03-01, just after 09:00 UTC.
pub fn play(scene: fn()) {
  settings: [Str] = [
    "ADMIN_EMAIL=beth@example.com",
    "ADMIN_PASSWORD=a-password",
    "SMTP={scenarios.mail_relay_address("smtp")}",
    "MAIL_FROM=app@example.com",
    "SITE_URL=https://app.example",
  ]

  scenarios.run(main, settings: settings, scene)
}

fn summary_for(who: TestClient) -> Summary {
  who.send(Server.summary.current()) else panic("the book is open")
}

test "a payout is written once, whatever the network does" with test_tabs {
  play(() => {
    tab = tuesday().ann.open_tab("/")
    fill_in_payout(tab, "9")
    tab.set_network(
      each(:lost_request(1), :lost_reply(1), :repeat(5s)),
      only: "/_calls/entries/add",
    )
    tab.click("Write it in")
    wait(45s)
    expect held(tab) == "£120.00" and tab.count(css("dialog")) == 0
  })
}

test "a correction is saved whole and once, even if the server crashes or its disk fails" {
  play(() => {
    beth = open_book()
    id = enter(beth, "02-23 15:00", :payout(:milk), 80)
    same_call = beth.with_header("idempotency-key", "the-correction")
    correcting = Server.entries.correct(id, dated("02-23 15:00", :payout(:milk), 8))
    _ = simulate(() => same_call.post_call(correcting))
    _ = same_call.send(correcting)
    statement = beth.send(Server.months.statement(february))
    expect (statement.revision.lines, statement.revision.struck_out, statement.figures.paid_out)
      == (2, 1, 800)
  })
}

test "three people enter late receipts at once, and each comes off the shortage" {
  play(() => {
    cafe = tuesday()
    staff = [copy cafe.ann, copy cafe.bo, copy cafe.beth]
    simulate(only: [], () => {
      _ = tasks.map_index(3, i => enter(staff[i], "02-23 15:00", :payout(:milk), 3))
    })

    summary = summary_for(cafe.ann)
    expect summary.figures.short == 300 and summary.drawer?.held == 12_900
  })
}

test "of two corrections to one line at once, just one is saved" {
  play(() => {
    beth = open_book()
    id = enter(beth, "02-23 15:00", :payout(:milk), 80)
    correcting = Server.entries.correct(id, dated("02-23 15:00", :payout(:milk), 8))
    simulate(only: [], () => {
      replies = tasks.map_index(2, _ => beth.post_call(correcting))
      expect replies.map(it => it.status()).sorted() == [200, 403]
    })

    expect summary_for(beth).figures.paid_out == 800
  })
}

test "of two counts for one moment that are sent at once, just one stands" {
  play(() => {
    staff = [open_book(), invited("Ann").0]
    counting = Server.entries.add(dated("02-23 13:00", :count, 100))
    simulate(only: [], () => {
      replies = tasks.map_index(2, i => staff[i].post_call(counting))
      expect replies.count(it => it.status() == 200) == 1
      expect replies.count(it => it.contains("already counted at that time")) == 1
    })

    expect staff[0].send(Server.months.statement(february)).revision.lines == 1
  })
}

test "of two bookkeepers who strike out a leaver's line at once, the one who does is named" {
  play(() => {
    (bookkeepers, (cy, cy_id)) = ([open_book(), invited("Dee", :bookkeeper).0], invited("Cy"))
    striking = Server.entries.strike_out(enter(cy, "03-01 08:00", :takings, 80), "A slip")
    bookkeepers[0].send(Server.people.set_disabled(cy_id, true))
    simulate(only: [], () => {
      statuses = tasks.map_index(2, i => bookkeepers[i].post_call(striking).status())
      expect statuses.sorted() == [200, 403]
      week = bookkeepers[0].send(Server.ledger.week(none)) else panic("the book is open")
      expect week.days[0].lines[0].struck?.by == if statuses[0] == 200 { "Beth" } else { "Dee" }
    })
  })
}

test "if a receipt races the month's closing, one of them is refused" {
  play(() => {
    cafe = tuesday()
    closing = Server.closing.close(revision_of(cafe.beth, february))
    adding = Server.entries.add(dated("02-23 15:00", :payout(:milk), 8))
    simulate(only: [], () => {
      statuses = tasks.map_index(2, i => {
        if i == 0 {
          cafe.beth.post_call(closing).status()
        } else {
          cafe.ann.post_call(adding).status()
        }
      })

      statement = cafe.bo.send(Server.months.statement(february))
      expect statuses.count(status => status == 200) == 1
      expect statement.figures.short == (if statement.status is :closed { 1_200 } else { 400 })
    })
  })
}

test "a receipt that arrives while she's being asked stops the closing" with test_tabs {
  play(() => {
    cafe = tuesday()
    tab = cafe.beth.open_tab("/months/2027-02")
    tab.click("Close February 2027")
    _ = enter(cafe.ann, "02-23 15:00", :payout(:milk), 8)
    wait(3s)
    tab.click("Close it for good")
    expect tab.has_text(css("body"), "has changed since") and tab.is_visible("Still open")
    expect tab.has_text(css("dialog"), "£4.00 will stay unexplained.")
    tab.click("Close it for good")
    expect tab.is_visible("Closed") and not tab.has_text(css("body"), "has changed since")
  })
}

test "a line that was struck out on another device can't be corrected from this one"
    with test_tabs {
  play(() => {
    beth = open_book()
    id = enter(beth, "02-23 15:00", :takings, 80)
    tab = beth.open_tab("/")
    tab.click("Change Takings, £80.00, Tue Feb 23, 3:00 PM")
    tab.click("Correct…")
    tab.type("Cash taken (£)", "8")
    beth.send(Server.entries.strike_out(id, ""))
    tab.click("Write it in")
    expect tab.has_text(css("dialog"), "That line has already been corrected or struck out.")
    expect on_tuesday(tab, ".in") == ["£80.00"]
  })
}

test "someone who leaves can't write any more, and their lines keep their name" with test_tabs {
  play(() => {
    (beth, (ann, ann_id)) = (open_book(), invited("Ann"))
    _ = enter(ann, "02-23 15:00", :takings, 80)
    beth.send(Server.people.set_disabled(ann_id, true))
    expect enter(ann, "02-23 16:00", :takings, 1) fails e and e.kind is :signed_out
    expect on_tuesday(beth.open_tab("/"), "small")[0].starts_with("Ann")
  })
}

test "a screen that's left open turns the page at midnight" with test_tabs {
  play(() => {
    tab = open_book(zone: "Pacific/Honolulu").open_tab("/")  // It's 23:00 there.
    expect tab.texts(css(".page h2"))[0] == "Sunday Feb 28"
    tab.hide()
    wait(59m)
    tab.show()
    wait(70s)
    expect tab.texts(css(".page h2"))[0] == "Monday Mar 1"
  })
}

test "clicking and typing at random never breaks the page" with test_tabs {
  play(() => { tuesday().bo.open_tab("/").run_random_steps(60) })
}

test "nor the bookkeeper's page for a month" with test_tabs {
  set_time_limit(2m)
  play(() => {
    four_counts().0.beth.open_tab("/months/2027-02").run_random_steps(60)
  })
}
