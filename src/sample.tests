import test_tabs { css }
import server/scenarios
import ../share/remark { Remark }
import ./book
import ./duty
import ./main { play }
import ./months
import ./questions
import ./settling
import ./support/accounts { invited, sample_hand, signed_in }
import ./support/actions {
  ask_about, close_month, fates, load_sample, open_book, records, settle_as,
}
import ./support/dates { february }
import ./support/screens { unexplained }

with scenarios

test "the sample is a fortnight with a few shortages, which its staff can sign in to"
    with test_tabs {
  play(() => {
    tab = signed_in("beth").open_tab("/")
    tab.type("A password for the sample staff", "sample-password")
    tab.click("Load the sample")

    // Three payouts were forgotten (15.00, 6.15 and 4.50), and 0.70 went in wrong change.
    expect unexplained(tab) == "£26.35 short, and £1.20 over"
    expect tab.is_visible("Late entries have explained £15.60.") and tab.is_visible("since Feb 16")
    expect tab.texts(css("del")) == ["Bread and cakes Scones", "£61.80"]
    expect tab.texts(css("#day-2027-03-01 .time")) == ["7:30 AM", "8:20 AM"]
    expect tab.count(css(".more button")) == 0
    expect sample_hand("maya").open_tab("/").count(css(".more button")) > 0

    totals = signed_in("beth").send(Server.duty.report(february)).totals
    expect totals[0].name == "Tom" and totals.sum(it => it.share) == 2_635
  })
}

test "the sample can't be loaded by staff, or over a book that's open" {
  play(() => {
    loading = Server.sample.load("UTC", "sample-password")
    expect invited("Ann").0.send(loading) fails e and e.kind is :forbidden
    expect open_book().send(loading) fails e and e.message == "The book has already been opened."
  })
}

test "throwing the sample away leaves a blank book, and signs its staff out" with test_tabs {
  play(() => {
    (beth, ann) = (load_sample(), invited("Ann").0)
    maya = sample_hand("maya")
    gaps = beth.send(Server.months.statement(february)).figures.gaps
    for who in [copy ann, copy ann, copy maya] {
      _ = ask_about(beth, gaps[1].id, who.send(Server.book.desk()).id, "Why?")
    }

    ann.send(Server.questions.answer(ann.send(Server.questions.waiting())[0].id, "Milk"))
    settle_as(beth, :written_off, [gaps[1].id])
    close_month(beth, february)
    expect maya.send(Server.sample.discard()) fails e and e.kind is :forbidden
    expect not maya.open_tab("/").is_visible("Throw the sample away")

    tab = beth.open_tab("/months")
    tab.click("Throw the sample away")
    tab.click("Throw it away")
    expect tab.is_visible("A fresh cash book")
    expect maya.send(Server.book.desk()) fails e and e.kind is :signed_out
    expect ann.send(Server.book.desk()).cover is none

    _ = load_sample()
    beth.send(Server.sample.discard())
    _ = open_book()
    expect beth.send(Server.months.statement(february)).revision.lines == 0
    expect beth.send(Server.questions.of_month(february)).is_empty()
    expect ann.send(Server.questions.waiting()).is_empty() and fates(beth).is_empty()
    expect beth.send(Server.sample.discard()) fails e
      and e.message == "Only the sample can be thrown away."
  })
}

test "every screen fits a phone" with test_tabs {
  play(() => {
    (beth, longest) = (load_sample(), Remark("w".repeat(500)))
    ids = beth.send(Server.months.statement(february)).figures.gaps.map(it => copy it.id)
    _ = ask_about(beth, ids[1], beth.send(Server.book.desk()).id, longest)
    settle_as(beth, :written_off, ids[1..3], longest)
    beth.send(Server.settling.undo(records(beth)[0].id))
    tab = beth.open_tab("/")
    tab.resize(360, 740)
    for address in ["/", "/months", "/months/2027-02", "/people", "/account"] {
      tab.visit(address)
      expect not tab.overflows_horizontally(css("html"))
    }
  })
}
