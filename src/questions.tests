import json
import test_tabs { css }
import server/scenarios { TestClient, becomes_true, kill, start }
import ./entries
import ./main { play }
import ./people
import ./support/accounts { invited, signed_in }
import ./support/actions { ask_about, close_month, count, dated, enter, seen }
import ./support/books { Cafe, open_cafe }
import ./support/dates { february, march }

with scenarios

// Tuesday morning is £15.00 short. Also returns the id of the count that ends it.
fn morning() -> (Cafe, Text) {
  cafe = open_cafe()
  Cafe { ann, ann_id, bo, bo_id, .. } = cafe
  _ = count(ann, "02-23 08:00", 100, [ann_id])
  short = count(bo, "02-23 13:00", 85, [ann_id, bo_id])
  (cafe, short)
}

fn waiting_for(who: TestClient) -> List<Text> {
  who.send(Server.questions.waiting()).map(it => copy it.text)
}

fn februarys(who: TestClient) -> List<Exchange> { who.send(Server.questions.of_month(february)) }

test "only a bookkeeper asks, and only the person who was asked answers, once" {
  play(() => {
    (Cafe { beth, ann, ann_id, bo, .. }, short) = morning()
    cy_id = invited("Cy").1
    beth.send(Server.people.set_disabled(cy_id, true))
    id = ask_about(beth, short, ann_id, "Did the window cleaner come?")
    expect ask_about(bo, short, ann_id, "Well?") fails e and e.kind is :forbidden
    for person_id in [cy_id, "no account"] {
      expect ask_about(beth, short, person_id, "Well?") fails e
        and e.message == "Choose someone who still works here."
    }

    for who in [copy bo, copy beth] {
      expect who.send(Server.questions.answer(id, "Yes")) fails e and e.kind is :not_found
    }

    expect waiting_for(ann) == ["Did the window cleaner come?"] and waiting_for(beth).is_empty()
    ann.send(Server.questions.answer(id, "Yes, it's in now"))
    expect waiting_for(ann).is_empty()
    expect ann.send(Server.questions.answer(id, "No")) fails e
      and e.message == "You've already answered that question."
    expect februarys(beth).map(it => copy it.reply?.text) == ["Yes, it's in now"]
  })
}

test "she may ask several people, and each reads only their own" {
  play(() => {
    (Cafe { beth, ann, ann_id, bo, bo_id }, short) = morning()
    (dee, dee_id) = invited("Dee", :bookkeeper)
    _ = ask_about(beth, short, ann_id, "Milk?")
    _ = ask_about(dee, short, bo_id, "Bread?")
    _ = ask_about(beth, short, ann_id, "Windows?")
    expect waiting_for(ann) == ["Milk?", "Windows?"] and waiting_for(bo) == ["Bread?"]
    expect februarys(bo).map(it => copy it.text) == ["Bread?"]
    expect februarys(dee).map(it => "{it.asked_by} {it.asked_of}")
      == ["Beth Ann", "Dee Bo", "Beth Ann"]
    expect beth.send(Server.questions.of_month(march)).is_empty()

    beth.send(Server.people.set_role(dee_id, :staff))
    expect februarys(signed_in("dee")).is_empty()
  })
}

test "a question keeps its stretch and its month, whatever becomes of the count" {
  play(() => {
    (Cafe { beth, ann, ann_id, bo, .. }, short) = morning()
    _ = ask_about(beth, short, ann_id, "Milk?")
    asked = februarys(beth)
    if each(true, false) {
      bo.send(Server.entries.strike_out(short, ""))
    } else {
      _ = bo.send(Server.entries.correct(short, dated("03-01 08:00", :count, 70)))
    }

    expect februarys(beth) == asked and ann.send(Server.questions.waiting()) == asked
  })
}

test "she can't ask about a stretch that has changed, balances or is in a closed month" {
  play(() => {
    (Cafe { beth, ann, ann_id, .. }, short) = morning()
    before = seen(beth, [short])
    _ = enter(ann, "02-23 12:00", :payout(:milk), 6)
    expect beth.send(Server.questions.ask(before, ann_id, "Why?")) fails e
      and e.code == "changed_elsewhere"
    expect ask_about(beth, enter(ann, "02-23 17:00", :count, 85), ann_id, "Why?") fails e
      and e.message == "That stretch balances."

    id = ask_about(beth, short, ann_id, "Why?")
    close_month(beth, february)
    expect ask_about(beth, short, ann_id, "Why?") fails e
      and e.message == "That month has been closed."
    expect ann.send(Server.questions.answer(id, "Milk")) fails e
      and e.message.starts_with("That month has been closed")
    expect waiting_for(ann).is_empty() and februarys(ann).size == 1
  })
}

test "an answer isn't blank, and has at most 500 characters" {
  play(() => {
    (Cafe { beth, ann, ann_id, .. }, short) = morning()
    id = ask_about(beth, short, ann_id, Remark("é".repeat(500)))
    (text, is_saved) =
      each(("", false), (" \n\u{a0}", false), ("é".repeat(501), false), ("é".repeat(500), true))
    _ = ann.post(
      "/_calls/questions/answer",
      json.encode(Map.of([("id", id), ("text", text)], it => copy it)),
    )
    expect waiting_for(ann).is_empty() == is_saved
  })
}

const morning_span = "Tue Feb 23, 8:00 AM to 1:00 PM"

test "a question waits above the ledger until it's answered, and the month's page keeps both"
    with test_tabs {
  play(() => {
    (Cafe { beth, ann, bo, .. }, _) = morning()
    beth.send(Server.people.set_disabled(invited("Cy").1, true))
    (office, anns, bos) = (beth.open_tab("/months/2027-02"), ann.open_tab("/"), bo.open_tab("/"))
    office.click("Ask about {morning_span}")
    expect office.texts(css("option")).sorted() == ["Ann", "Beth", "Bo", "Choose…"]
    office.type("Whom to ask", "Ann")
    office.type(css("textarea"), "Did the window cleaner come?")
    office.click("Send question")
    expect office.count(css("dialog")) == 0 and office.is_visible("Waiting for an answer")

    question = ["{morning_span} · £15.00 short", "Did the window cleaner come?"]
    expect becomes_true(3s, () => anns.texts(css(".waiting > p")) == question)
    expect not bos.screen().contains("question")
    bos.visit("/months/2027-02")
    expect bos.count(css("#questions, .to-ask button")) == 0

    _ = enter(ann, "02-23 12:00", :payout(:cleaning), 15)
    expect becomes_true(3s, () => anns.texts(css(".page .stamp")) == ["balanced"])
    expect anns.texts(css(".waiting > p")) == question
    anns.type(css("textarea"), "   ")
    anns.click("Send answer")
    expect anns.is_visible("Write something, in up to 500 characters.")
    anns.type(css("textarea"), "Yes, it's in now")
    anns.click("Send answer")
    expect anns.count(css(".waiting")) == 0

    answered = question[..] + ["Yes, it's in now"]
    expect becomes_true(3s, () => office.texts(css("#questions p")) == answered)
    kill()
    start([])
    for who in [copy beth, copy ann] {
      tab = who.open_tab("/months/2027-02")
      expect tab.texts(css("#questions p")) == answered
      expect tab.texts(css("#questions li small"))
        == ["Beth asked Ann on Mon Mar 1, 9:00 AM", "Ann answered on Mon Mar 1, 9:00 AM"]
    }
  })
}

test "if the stretch changes while she's typing a question, she's asked to look again"
    with test_tabs {
  play(() => {
    (Cafe { beth, ann, .. }, _) = morning()
    tab = beth.open_tab("/months/2027-02")
    tab.click("Ask about {morning_span}")
    tab.type("Whom to ask", "Ann")
    tab.type(css("textarea"), "Why?")
    _ = enter(ann, "02-23 12:00", :payout(:milk), 6)
    expect becomes_true(3s, () => tab.texts(css(".picked .stamp")) == ["£9.00 short"])
    tab.click("Send question")
    expect tab.has_text(css("dialog"), "has changed since") and februarys(beth).is_empty()

    _ = enter(ann, "02-23 12:00", :payout(:milk), 9)
    expect becomes_true(3s, () => tab.is_disabled("Send question"))
    expect tab.has_text(css("dialog"), "Cancel, and look again.")
  })
}
