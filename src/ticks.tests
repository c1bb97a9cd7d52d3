// Ticking who was on duty at a count. duty.tests has what the ticks add up to.
import test_tabs { css }
import server/scenarios { TestClient, becomes_true, wait }
import ./duty
import ./entries { Entry }
import ./main { play }
import ./people
import ./support/accounts { invited }
import ./support/actions { count, dated, open_book }
import ./support/books { tuesday }
import ./support/dates { march, wait_until }
import ./support/screens { on_tuesday, today }

with scenarios

test "a count names who was on duty, which its author can correct" with test_tabs {
  play(() => {
    cafe = tuesday()
    cafe.beth.send(Server.people.set_disabled(invited("Cy").1, true))
    tab = cafe.ann.open_tab("/")
    tab.click("Count the drawer")
    expect tab.texts(css(".duty label")) == ["Beth", "Ann", "Bo"]
    expect tab.is_checked("Ann") and not tab.is_checked("Bo")
    tab.type("Cash in the drawer (£)", "120")
    tab.click("Write it in")

    for (was_ticked, other) in [("Ann", "Bo"), ("Bo", "Ann")] {
      tab.click("Change Count, £120.00, Mon Mar 1, 9:00 AM")
      tab.click("Correct…")
      expect tab.is_checked(was_ticked) and not tab.is_checked(other)
      tab.click(was_ticked)
      tab.click(other)
      tab.click("Write it in")
    }
  })
}

test "someone who has left can be taken off a count that named them by mistake" with test_tabs {
  play(() => {
    (beth, (_, cy_id)) = (open_book(), invited("Cy"))
    _ = beth.send(Server.entries.add(Entry { ..dated("02-23 08:00", :count, 5), on_duty: [cy_id] }))
    beth.send(Server.people.set_disabled(cy_id, true))
    tab = beth.open_tab("/")
    tab.click("Change Count, £5.00, Tue Feb 23, 8:00 AM")
    tab.click("Correct…")
    expect tab.texts(css(".duty label")) == ["Beth", "Cy"]
    tab.click("Cy")
    tab.click("Beth")
    tab.click("Write it in")
    expect on_tuesday(tab, ".crew") == ["On duty: Cy", "On duty: Beth"]
  })
}

type Standing = working | invited | disabled | withdrawn

fn invite_cy(beth: TestClient) -> Text {
  beth.send(Server.people.invite("Cy", "cy@example.com", :staff))
  copy beth.send(Server.people.colleagues())[1].id
}

fn bring_cy_to(standing: Standing, beth: TestClient, cy_id: Text) {
  match standing {
    :working => _ = invited("Cy")
    :invited => {}
    :disabled => beth.send(Server.people.set_disabled(cy_id, true))
    :withdrawn => beth.send(Server.people.withdraw(cy_id))
  }
}

test "a count's correction shows every name that it will save, whatever has become of them"
    with test_tabs {
  play(() => {
    (beth, standing, is_named) = (open_book(), each(Standing.all), each(true, false))
    cy_id = invite_cy(beth)
    _ = count(beth, "02-23 08:00", 5, if is_named { [cy_id] } else { [] })
    bring_cy_to(standing, beth, cy_id)

    tab = beth.open_tab("/")
    tab.click("Change Count, £5.00, Tue Feb 23, 8:00 AM")
    tab.click("Correct…")
    tab.click("Beth")
    ticked = tab.texts(css(".duty label")).filter(name => tab.is_checked(name))
    tab.click("Write it in")
    expect on_tuesday(tab, ".crew")[1] == "On duty: {ticked.join(" and ")}"
    expect ticked.has("Cy") == is_named
  })
}

test "the form saves just the ticks that it shows, whatever becomes of someone while it's open"
    with test_tabs {
  play(() => {
    (beth, standing) = (open_book(), each(Standing.all))
    (is_correction, is_named) = each((false, false), (true, false), (true, true))
    cy_id = invite_cy(beth)
    _ = count(beth, "03-01 08:00", 5, if is_named { [cy_id] } else { [] })
    tab = beth.open_tab("/")
    if is_correction {
      tab.click("Change Count, £5.00, Mon Mar 1, 8:00 AM")
      tab.click("Correct…")
      tab.click("Beth")
    } else {
      tab.click("Count the drawer")
    }

    tab.type("Cash in the drawer (£)", "6")
    if not is_named { tab.click("Cy") }
    bring_cy_to(standing, beth, cy_id)
    wait(5s)
    ticked = tab.texts(css(".duty label")).filter(name => tab.is_checked(name))
    expect ticked.has("Cy") == (is_named or standing is :working | :invited)
    tab.click("Write it in")
    expect today(tab, ".crew")[1] == "On duty: {ticked.join(" and ")}"
  })
}

test "nor does it save a tick unseen, or lose one, if the list of people is slow to come"
    with test_tabs {
  play(() => {
    tab = open_book().open_tab("/")
    tab.set_network(:late_request(20s), only: "/_calls/people/colleagues")
    tab.reload()
    expect becomes_true(1m, () => tab.is_visible("Count the drawer"))
    tab.click("Count the drawer")
    tab.type("Cash in the drawer (£)", "6")
    expect tab.texts(css(".duty label")) == ["Beth"] and tab.is_checked("Beth")
    tab.click("Write it in")
    tab.set_network(:ok)
    wait(1m)
    expect today(tab, ".crew") == ["On duty: Beth"]
  })
}

// What the line said before it was corrected to name Cy. It may have named him once, and since been
// corrected to another `entry`.
type Past = new_line | named_him | once_named_him(entry: Entry)

test "the server takes a name just if they work here, or the count that's corrected has it" {
  play(() => {
    (beth, standing) = (open_book(), each(Standing.all))
    past = each(
      Past.new_line,
      :named_him,
      :once_named_him(Entry { kind: :count, amount: 5 }),
      :once_named_him(Entry { kind: :takings, amount: 5 }),
    )
    cy_id = invite_cy(beth)
    var id = count(beth, "02-23 08:00", 5, [cy_id])
    if past is :once_named_him(entry) { id = beth.send(Server.entries.correct(id, entry)) }
    bring_cy_to(standing, beth, cy_id)

    naming = Entry { ..dated("02-23 09:00", :count, 6), on_duty: [cy_id] }
    call = if past is :new_line {
      Server.entries.add(naming)
    } else {
      Server.entries.correct(id, naming)
    }

    reply = beth.post_call(call)
    may_name = past is :named_him or standing is :working | :invited
    expect (reply.status() == 200, reply.contains("doesn't work here")) == (may_name, not may_name)
  })
}

test "someone who leaves while they're ticked in an open form isn't saved with the count"
    with test_tabs {
  play(() => {
    (beth, (ann, _), (_, cy_id)) = (open_book(), invited("Ann"), invited("Cy"))
    _ = count(ann, "03-01 08:00", 100, [])
    _ = count(ann, "03-01 09:00", 100, [cy_id])
    wait_until("13:00")
    tab = ann.open_tab("/")
    tab.click("Count the drawer")
    tab.type("Cash in the drawer (£)", "90")
    tab.click("Cy")
    beth.send(Server.people.set_disabled(cy_id, true))
    expect becomes_true(5s, () => tab.texts(css(".duty label")) == ["Beth", "Ann"])
    tab.click("Write it in")
    expect today(tab, ".crew") == ["On duty: nobody", "On duty: Cy", "On duty: Ann"]
    expect beth.send(Server.duty.report(march)).totals.map(it => (copy it.name, it.share))
      == [("Ann", 1_000), ("Cy", 0)]
  })
}

test "a count can't name someone who has left, unless it corrects one that already does"
    with test_tabs {
  play(() => {
    (beth, (ann, ann_id), (_, cy_id)) = (open_book(), invited("Ann"), invited("Cy"))
    beth.send(Server.people.invite("Di", "di@example.com", :staff))
    di_id = copy beth.send(Server.people.colleagues())[3].id
    _ = count(ann, "03-01 08:00", 100, [])
    with_cy = count(ann, "03-01 09:00", 100, [cy_id])
    wait_until("13:00")
    short = count(ann, "03-01 12:00", 90, [ann_id])
    beth.send(Server.people.set_disabled(cy_id, true))
    beth.send(Server.people.withdraw(di_id))

    for leaver in [copy cy_id, di_id] {
      entry = Entry { kind: :count, amount: 90, on_duty: [ann_id, leaver] }
      for call in [Server.entries.add(entry), Server.entries.correct(short, entry)] {
        expect ann.send(call) fails e
          and e.message == "Someone who's ticked as on duty doesn't work here."
      }
    }

    noted = Entry { ..dated("03-01 09:00", :count, 100, "Opening up"), on_duty: [cy_id] }
    _ = ann.send(Server.entries.correct(with_cy, noted))
    expect today(ann.open_tab("/"), ".crew")
      == ["On duty: nobody", "On duty: Cy", "On duty: Cy", "On duty: Ann"]
  })
}

test "a stranger can't be named as on duty" {
  play(() => {
    count = Entry { kind: :count, amount: 5, on_duty: ["someone"] }
    expect open_book().send(Server.entries.add(count)) fails e
      and e.message.contains("doesn't work here")
  })
}
