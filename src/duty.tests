import test_tabs { css }
import server/scenarios
import ./entries { Entry }
import ./main { play }
import ./support/actions { count, dated, enter, shares }
import ./support/books { Cafe, mondays_count_entered_on_tuesday, open_cafe }
import ./support/dates { february, march }
import ./support/screens { on_tuesday }

with scenarios

test "the bookkeeper sees shortages by who was on duty, and staff don't" with test_tabs {
  play(() => {
    Cafe { beth, ann, ann_id, bo, bo_id } = open_cafe()
    _ = count(ann, "02-23 08:00", 100, [ann_id])  // The first count ends no stretch.
    _ = count(ann, "02-23 13:00", 89.99, [bo_id, ann_id, bo_id])  // 10.01 short
    _ = count(ann, "02-23 17:00", 85.99, [bo_id])  // 4.00 short
    _ = count(bo, "02-24 08:00", 85.49, [])  // 0.50 short
    _ = count(bo, "02-24 13:00", 88.49, [bo_id])  // 3.00 over
    _ = count(bo, "03-01 08:00", 1, [ann_id])  // This is March's.
    tab = beth.open_tab("/months/2027-02")
    expect tab.texts(css("#duty tbody td")) == [
      "Bo", "3", "2", "£14.01", "£9.00", "£3.00",
      "Ann", "1", "1", "£10.01", "£5.01", "£0.00",
      "Nobody named", "1", "1", "£0.50", "£0.50", "£0.00",
    ]
    expect tab.texts(css(".to-ask small")) == ["Ann and Bo", "Bo", "Nobody named", "Bo"]

    staff = ann.open_tab("/months/2027-02")
    expect staff.count(css(".to-ask li")) == 4 and staff.count(css("#duty, .to-ask small")) == 0
    expect ann.send(Server.duty.report(february)) fails e and e.kind is :forbidden
  })
}

test "a late receipt comes off the totals of those who were on duty, whoever enters it" {
  play(() => {
    Cafe { beth, ann, ann_id, bo, .. } = open_cafe()
    _ = count(ann, "02-23 08:00", 100, [])
    _ = count(ann, "02-23 13:00", 90, [ann_id])
    _ = enter(bo, "02-23 12:00", :payout(:milk), 7)
    expect shares(beth) == [("Ann", 300)]
  })
}

test "striking out your count doesn't pass your shortage to the next shift" {
  play(() => {
    Cafe { beth, ann, ann_id, bo, bo_id } = open_cafe()
    _ = count(ann, "02-23 08:00", 100, [])
    anns = count(ann, "02-23 13:00", 90, [ann_id])
    _ = count(bo, "02-23 17:00", 90, [bo_id])
    expect shares(beth) == [("Ann", 1_000), ("Bo", 0)]
    ann.send(Server.entries.strike_out(anns, ""))
    expect shares(beth) == [("Ann", 500), ("Bo", 500)]
  })
}

test "correcting who was on duty takes the wrong name off" {
  play(() => {
    Cafe { beth, ann, ann_id, bo_id, .. } = open_cafe()
    _ = count(ann, "02-23 08:00", 100, [])
    wrong = count(ann, "02-23 13:00", 90, [bo_id])
    _ = ann.send(Server.entries.correct(wrong, Entry {
      kind: :count,
      amount: 90,
      on_duty: [ann_id],
    }))

    expect shares(beth) == [("Ann", 1_000)]
  })
}

test "yesterday's staff don't share today's shortage, once their count's date is corrected" {
  play(() => {
    totals = mondays_count_entered_on_tuesday().send(Server.duty.report(march)).totals
    expect totals.map(it => (copy it.name, it.short, it.share))
      == [("Bo", 1_000, 1_000), ("Ann", 0, 0), ("Nobody named", 0, 0)]
  })
}

// Ann's morning is £10.00 short, and Bo's afternoon is balanced. Also returns the id of her count.
fn two_shifts() -> (Cafe, Text) {
  cafe = open_cafe()
  Cafe { ann, ann_id, bo, bo_id, .. } = cafe
  _ = count(ann, "02-23 08:00", 100, [])
  anns_count = count(ann, "02-23 13:00", 90, [ann_id])
  _ = count(bo, "02-23 17:00", 90, [bo_id])
  (cafe, anns_count)
}

fn move_count(cafe: Cafe, id: Str, when: Str) -> Text {
  entry = Entry { ..dated(when, :count, 90), on_duty: [cafe.ann_id] }
  cafe.ann.send(Server.entries.correct(id, entry))
}

test "a count that's moved past another takes its names with it, even to the next month" {
  play(() => {
    (cafe, anns_count) = two_shifts()
    moved = move_count(cafe, anns_count, "02-23 18:00")
    expect shares(cafe.beth) == [("Bo", 1_000), ("Ann", 0)]
    _ = move_count(cafe, moved, "03-01 08:00")
    expect shares(cafe.beth) == [("Bo", 1_000)]
  })
}

test "a count that's corrected into another kind of line leaves its names behind" {
  play(() => {
    (cafe, anns_count) = two_shifts()
    takings = dated("02-23 13:00", :takings, 0.02)
    _ = cafe.ann.send(Server.entries.correct(anns_count, takings))
    expect shares(cafe.beth) == [("Ann", 501), ("Bo", 501)]
  })
}

test "it does so even if it was entered late, or the new line is at another time" {
  play(() => {
    (cafe, _) = two_shifts()
    late = count(cafe.ann, "02-23 15:00", 90, [cafe.ann_id])
    takings = dated(each("02-23 15:00", "03-01 08:00"), :takings, 1)
    _ = cafe.ann.send(Server.entries.correct(late, takings))
    expect cafe.beth.send(Server.duty.report(february)).crews.values() == [["Ann"], ["Ann", "Bo"]]
  })
}

test "a count that's moved between the same two others takes its names with it" {
  play(() => {
    (cafe, anns_count) = two_shifts()
    moved = move_count(cafe, anns_count, each("02-23 11:00", "02-23 14:00"))
    _ = move_count(cafe, moved, "02-23 12:00")
    expect shares(cafe.beth) == [("Ann", 1_000), ("Bo", 0)]
  })
}

test "a slip in a late count's day puts nobody on duty then, once it's corrected" {
  play(() => {
    (cafe, _) = two_shifts()
    slip = count(cafe.ann, "02-23 15:00", 90, [cafe.ann_id])
    _ = move_count(cafe, slip, "03-01 08:00")
    expect cafe.beth.send(Server.duty.report(february)).crews.values() == [["Ann"], ["Bo"]]
  })
}

test "the bookkeeper still sees a name that's corrected off a count, and other staff see none"
    with test_tabs {
  play(() => {
    Cafe { beth, ann, ann_id, bo, bo_id } = open_cafe()
    _ = count(bo, "02-23 08:00", 100, [])
    short = count(ann, "02-23 13:00", 90, [ann_id, bo_id])
    entry = Entry { kind: :count, amount: 90, on_duty: [bo_id] }
    _ = ann.send(Server.entries.correct(short, entry))

    tab = beth.open_tab("/")
    expect on_tuesday(tab, ".crew") == ["On duty: nobody", "On duty: Ann and Bo", "On duty: Bo"]
    expect on_tuesday(tab, ".crew del") == ["On duty: Ann and Bo"]
    expect on_tuesday(ann.open_tab("/"), ".crew") == ["On duty: Ann and Bo", "On duty: Bo"]
    expect on_tuesday(bo.open_tab("/"), ".crew") == ["On duty: nobody"]
  })
}
