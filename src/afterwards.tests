import test_tabs { css }
import server/scenarios { TestClient, becomes_true }
import ./entries { Entry }
import ./main { play }
import ./people
import ./support/accounts { invited }
import ./support/actions { close_month, count, dated, open_book, shares }
import ./support/books { Cafe, mondays_count_entered_on_tuesday, open_cafe }
import ./support/dates { february }

with scenarios, test_tabs

// What's under the times of February's stretches to ask about.
fn hints(who: TestClient) -> List<Text> {
  who.open_tab("/months/2027-02").texts(css(".to-ask small"))
}

test "whoever moves a count out of a stretch is named under it" {
  play(() => {
    tab = mondays_count_entered_on_tuesday().open_tab("/months/2027-03")
    expect tab.texts(css(".to-ask small")) == ["Bo", "Counts changed afterwards by Ann"]
  })
}

test "whoever slips a count in before another is named, to the bookkeeper alone" {
  play(() => {
    Cafe { beth, ann, ann_id, bo, .. } = open_cafe()
    _ = count(ann, "02-28 08:00", 100, [])
    _ = count(bo, "02-28 17:00", 90, [ann_id])
    tab = beth.open_tab("/months/2027-02")
    expect tab.texts(css(".to-ask small")) == ["Ann"]

    _ = count(ann, "02-28 16:59", 90, [])
    expect becomes_true(3s, () => {
      tab.texts(css(".to-ask small")) == ["Nobody named", "Counts changed afterwards by Ann"]
    })

    expect tab.texts(css(".to-ask a, .to-ask .stamp"))
      == ["Sun Feb 28, 8:00 AM to 4:59 PM", "£10.00 short"]
    expect hints(bo).is_empty()
  })
}

test "so is whoever passes a shortage on by moving their count, or by changing its ticks" {
  play(() => {
    Cafe { beth, ann, ann_id, bo, bo_id } = open_cafe()
    _ = count(ann, "02-23 08:00", 100, [])
    anns = count(ann, "02-23 13:00", 90, [ann_id])
    _ = count(bo, "02-23 17:00", 90, [bo_id])
    (when, ticked, until) =
      each(("02-23 17:01", copy ann_id, "5:00 PM"), ("02-23 13:00", copy bo_id, "1:00 PM"))
    _ = ann.send(Server.entries.correct(anns, Entry {
      ..dated(when, :count, 90),
      on_duty: [ticked],
    }))

    tab = beth.open_tab("/months/2027-02")
    expect tab.texts(css(".to-ask a, .to-ask small, .to-ask .stamp")) == [
      "Tue Feb 23, 8:00 AM to {until}",
      "Bo",
      "Counts changed afterwards by Ann",
      "£10.00 short",
    ]
    first_row = tab.texts(css("#duty tbody td"))
    expect (first_row[0], first_row[3], first_row[4]) == ("Bo", "£10.00", "£10.00")
  })
}

test "each is named once, alphabetically, whether they corrected a count or struck it out" {
  play(() => {
    beth = open_book()
    _ = count(beth, "02-23 08:00", 100, [])
    _ = count(beth, "02-23 17:00", 90, [])
    beth.send(Server.entries.strike_out(count(beth, "02-23 12:00", 95, []), ""))
    for name in ["Zoe", "Émile", "ann"] {
      who = invited(name).0
      for _ in 0..2 {
        id = count(who, "02-23 13:00", 95, [])
        _ = who.send(Server.entries.correct(id, dated("02-24 09:00", :takings, 95)))
      }
    }

    expect hints(beth) == ["Nobody named", "Counts changed afterwards by ann, Beth, Émile, and Zoe"]
  })
}

test "a later count tells on an earlier one even if it's struck out, and in the next month" {
  play(() => {
    (beth, (ann, _)) = (open_book(), invited("Ann"))
    _ = count(ann, "02-28 08:00", 100, [])
    (when, is_later) = each(("03-01 08:00", true), ("02-28 17:00", false))
    beth.send(Server.entries.strike_out(count(beth, when, 90, []), ""))
    _ = count(ann, "02-28 17:00", 90, [])

    // Beth's count from the same minute isn't later, but she's named for striking it out.
    name = if is_later { "Ann" } else { "Beth" }
    expect hints(beth) == ["Nobody named", "Counts changed afterwards by {name}"]
  })
}

type Raising = corrected | rewritten | rewritten_before_bo_counts

test "whoever raises their short count is named under the next shift's stretch" {
  play(() => {
    Cafe { beth, ann, ann_id, bo, bo_id } = open_cafe()
    _ = count(ann, "02-23 08:00", 100, [])
    short = count(ann, "02-23 13:00", 90, [ann_id])
    raising = each(Raising.all)
    if raising is not :rewritten_before_bo_counts { _ = count(bo, "02-23 17:00", 90, [bo_id]) }
    expect hints(beth) == ["Ann"]

    raised = Entry { ..dated("02-23 13:00", :count, 100), on_duty: [ann_id] }
    if raising is :corrected {
      _ = ann.send(Server.entries.correct(short, raised))
    } else {
      ann.send(Server.entries.strike_out(short, ""))
      _ = ann.send(Server.entries.add(raised))
    }

    if raising is :rewritten_before_bo_counts { _ = count(bo, "02-23 17:00", 90, [bo_id]) }
    if each(false, true) { close_month(beth, february) }
    expect beth.open_tab("/months/2027-02").texts(css(".to-ask a, .to-ask small, .to-ask .stamp"))
      == [
        "Tue Feb 23, 1:00 PM to 5:00 PM",
        "Bo",
        "Counts changed afterwards by Ann",
        "£10.00 short",
      ]
    expect shares(beth) == [("Bo", 1_000), ("Ann", 0)]
    expect hints(bo).is_empty()
  })
}

test "whoever strikes out a count that spreads a shortage is named, though they didn't write it" {
  play(() => {
    (beth, (ann, ann_id), (_, bo_id), (cy, cy_id)) =
      (open_book(), invited("Ann"), invited("Bo"), invited("Cy"))
    _ = count(ann, "02-23 08:00", 100, [])
    _ = count(ann, "02-23 13:00", 88, [ann_id])
    (author, striker, name) = each((copy ann, copy ann, "Ann"), (copy cy, copy beth, "Beth"))
    spreading = count(author, "02-23 10:00", 100, [bo_id, cy_id])
    if name == "Beth" { beth.send(Server.people.set_disabled(cy_id, true)) }
    striker.send(Server.entries.strike_out(spreading, "A slip"))
    expect hints(beth) == ["Ann, Bo, and Cy", "Counts changed afterwards by {name}"]
    expect shares(beth) == [("Ann", 400), ("Bo", 400), ("Cy", 400)]
  })
}

test "a count that's slipped in is flagged on the stretch that it begins, and no later one" {
  play(() => {
    Cafe { beth, ann, ann_id, bo, bo_id } = open_cafe()
    _ = count(ann, "02-23 08:00", 100, [])
    _ = count(bo, "02-23 17:00", 90, [bo_id])
    _ = count(ann, "02-23 13:00", 100, [ann_id])
    _ = count(bo, "02-23 20:00", 85, [bo_id])
    expect beth.open_tab("/months/2027-02").texts(css(".to-ask a, .to-ask small, .to-ask .stamp"))
      == [
        "Tue Feb 23, 1:00 PM to 5:00 PM", "Bo", "Counts changed afterwards by Ann", "£10.00 short",
        "Tue Feb 23, 5:00 PM to 8:00 PM", "Bo", "£5.00 short",
      ]
  })
}
