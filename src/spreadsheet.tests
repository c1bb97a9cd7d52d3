import calls { Seen }
import test_tabs
import zone { LocalTime }
import server/scenarios { TestClient, kill, start }
import ../share/money { Amount, Money }
import ./duty
import ./entries { Entry }
import ./main { play }
import ./months
import ./people
import ./settling
import ./state { Name }
import ./support/accounts { invited, signed_in }
import ./support/actions {
  close_month, count, dated, enter, load_sample, open_book, records, settle_as,
}
import ./support/books { Cafe, open_cafe, tuesday }
import ./support/dates { date, february }
import ./support/downloads { downloaded }

with scenarios

test "a month downloads as a spreadsheet, in which a note can't run as a formula" with test_tabs {
  play(() => {
    cafe = tuesday()
    cafe.bo.send(Server.entries.strike_out(enter(cafe.bo, "02-25 09:05", :takings, 7, "=1+1"), ""))
    _ = enter(cafe.bo, "03-01 08:00", :takings, 7)
    tab = cafe.bo.open_tab("/months/2027-02")
    tab.click("Download CSV")
    file = copy tab.downloads()[0]
    expect file.name == "cash-book-2027-02.csv"
    expect csv.rows(file.text(), ',').map(row => row.join("|")) == [
      "Date|Time|Kind|For|Note|By|In or out|Counted|Over or short|Struck out|Struck out by|Settled|On duty|Why settled",
      "2027-02-23|08:00|Count|||Ann||100.00||||||",
      "2027-02-23|11:00|Takings||Morning|Ann|60.00|||||||",
      "2027-02-23|11:30|Payout|Cleaning and windows|Windows|Ann|-10.00|||||||",
      "2027-02-23|13:00|Count|||Ann||150.00|0.00|||||",
      "2027-02-23|16:00|Banked|||Bo|-30.00|||||||",
      "2027-02-23|17:00|Count|||Bo||108.00|-12.00||||Nobody named|",
      "2027-02-24|08:00|Count|||Bo||109.00|1.00||||Nobody named|",
      "2027-02-24|09:00|Float added|||Beth|20.00|||||||",
      "2027-02-25|09:05|Takings||'=1+1|Bo||||7.00|Bo|||",
    ]
  })
}

fn on_duty(who: TestClient) -> List<Text> { downloaded(who).map(row => row.under("On duty")) }

// Each row's "Settled", "On duty" and "Why settled".
fn endings(who: TestClient, month: YearMonth = february) -> List<Text> {
  downloaded(who, month).map(row => row.ending())
}

// Ann opens, and Bo finds the drawer £10 short at 13:00, and no shorter at 17:00. Also returns the
// id of his count at 13:00.
fn short_at_one() -> (Cafe, Text) {
  // Bo is invited first, so that the order of their ids isn't that of their names.
  (beth, (bo, bo_id), (ann, ann_id)) = (open_book(), invited("Bo"), invited("Ann"))
  _ = count(ann, "02-23 08:00", 100, [ann_id])
  _ = enter(ann, "02-23 09:00", :payout(:milk), 5)
  short_id = count(bo, "02-23 13:00", 85, [bo_id, ann_id])
  _ = count(bo, "02-23 17:00", 85, [])
  (Cafe { beth, ann, ann_id, bo, bo_id }, short_id)
}

// ## On duty

test "each count that ends a stretch says who was on duty, even if it balances" {
  play(() => {
    expect on_duty(short_at_one().0.beth) == ["", "", "Ann; Bo", "Nobody named"]
  })
}

test "staff get the same sheet, but aren't told who was on duty at someone else's count" {
  play(() => {
    (Cafe { beth, ann, bo, .. }, _) = short_at_one()
    expect on_duty(ann) == ["", "", "", ""]
    expect on_duty(bo) == ["", "", "Ann; Bo", "Nobody named"]
    expect downloaded(ann).map(row => row.common_cells())
      == downloaded(beth).map(row => row.common_cells())
  })
}

test "a struck-out count leaves its names on the stretch, and a corrected one doesn't" {
  play(() => {
    Cafe { beth, ann, ann_id, bo, bo_id } = open_cafe()
    _ = count(ann, "02-23 08:00", 100, [])
    anns = count(ann, "02-23 13:00", 90, [ann_id])
    _ = count(bo, "02-23 17:00", 90, [bo_id])
    if each(true, false) {
      ann.send(Server.entries.strike_out(anns, ""))
      expect on_duty(beth) == ["", "", "Ann; Bo"]
        and downloaded(beth)[2].under("Over or short") == "-10.00"

      // Each may see only their own count's names, and "Bo" alone would be wrong.
      expect on_duty(ann) == ["", "", ""] and on_duty(bo) == ["", "", ""]
    } else {
      corrected = Entry { ..dated("02-23 13:00", :count, 90), on_duty: [bo_id] }
      _ = ann.send(Server.entries.correct(anns, corrected))
      expect on_duty(beth) == ["", "", "Bo", "Bo"]
      expect on_duty(ann) == ["", "", "Bo", ""] and on_duty(bo) == ["", "", "", "Bo"]
    }
  })
}

// Invites someone who never signs in, and returns their id.
fn named(beth: TestClient, name: Name, email: Text) -> Text {
  beth.send(Server.people.invite(name, email, :staff))
  beth.send(Server.people.list()).first_where(it => it.email == email)?.id else panic("not listed")
}

test "a name comes once, even if two accounts have had it" {
  play(() => {
    beth = open_book()
    mistyped = named(beth, "Cy", "cy@exmaple.com")
    _ = count(beth, "02-23 08:00", 100, [])
    struck = count(beth, "02-23 13:00", 90, [mistyped])
    beth.send(Server.people.withdraw(mistyped))
    name: Name = each("Cy", "CY")
    _ = count(beth, "02-23 17:00", 90, [named(beth, name, "cy@example.com")])
    beth.send(Server.entries.strike_out(struck, ""))
    expect on_duty(beth) == ["", "", name]
  })
}

test "names stay in their cell, in alphabetical order, and can't run as a formula" {
  play(() => {
    beth = open_book()
    names: List<Name> = ["Zoe", "Émile", "dee \"D\", Jr", "=1+1"]
    ids = names.map(name => named(beth, name, "{name.size}@example.com"))
    _ = count(beth, "02-23 08:00", 100, [])
    _ = count(beth, "02-23 13:00", 90, ids)
    expect on_duty(beth) == ["", "'=1+1; dee \"D\", Jr; Émile; Zoe"]
  })
}

// ## Why settled

test "a write-off's note is given word for word, until it's undone" {
  play(() => {
    (Cafe { beth, .. }, short_id) = short_at_one()
    expect endings(beth) == ["||", "||", "|Ann; Bo|", "|Nobody named|"]
    note: Remark = "Window cleaner, \"no receipt\"\nAsk again in March"
    settle_as(beth, :written_off, [short_id], note)
    expect endings(beth) == ["||", "||", "Written off|Ann; Bo|{note}", "|Nobody named|"]
    beth.send(Server.settling.undo(records(beth)[0].id))
    expect endings(beth) == ["||", "||", "|Ann; Bo|", "|Nobody named|"]
    settle_as(beth, :written_off, [short_id], "=10 lost")
    expect endings(beth) == ["||", "||", "Written off|Ann; Bo|'=10 lost", "|Nobody named|"]
  })
}

test "both counts of a miscount have its note, until it lapses" {
  play(() => {
    Cafe { beth, ann, ann_id, bo, bo_id } = open_cafe()
    _ = count(ann, "02-23 08:00", 150, [])
    ends = [count(ann, "02-23 13:00", 130, [ann_id]), count(bo, "02-23 17:00", 149.80, [bo_id])]
    settle_as(beth, :miscount, ends, "Under the tray")
    expect endings(beth) == ["||", "Miscount|Ann|Under the tray", "Miscount|Bo|Under the tray"]
    _ = enter(bo, "02-23 15:00", :payout(:milk), 5)
    expect endings(beth) == ["||", "|Ann|", "||", "|Bo|"]
  })
}

test "so has each of the stretches that are written off together" {
  play(() => {
    (beth, (ann, ann_id)) = (open_book(), invited("Ann"))
    crew = [invited("Cy").1, invited("Bo").1, invited("al").1][..]
    _ = count(ann, "02-23 08:00", 100, [])
    ends = [count(ann, "02-23 10:00", 99.80, crew), count(ann, "02-23 12:00", 100.30, [ann_id])]
    settle_as(beth, :written_off, ends, "Wrong change")
    expect endings(beth)
      == ["||", "Written off|al; Bo; Cy|Wrong change", "Written off|Ann|Wrong change"]
  })
}

test "a closed month has its names and notes, even once someone has left and after a restart" {
  play(() => {
    beth = open_book(first_day: "2026-10-01")
    ((ann, ann_id), (cy, cy_id)) = (invited("Ann"), invited("Cy"))
    (october, november) = (date("2026-10-01").year_month(), date("2026-11-01").year_month())
    counts: [(TestClient, Str, Amount, List<Text>)] = [
      (copy ann, "2026-10-31T08:00:00", 150, []),
      (cy, "2026-10-31T17:00:00", 140, [cy_id]),
      (ann, "2026-11-01T08:00:00", 140, [ann_id]),
    ]

    for (who, at, amount, crew) in counts {
      entry = Entry { kind: :count, amount, when: LocalTime.read(at), on_duty: crew }
      _ = who.send(Server.entries.add(entry))
    }

    gaps = beth.send(Server.months.statement(october)).figures.gaps
    beth.send(Server.settling.write_off(Seen.of(gaps), "Till fault"))
    close_month(beth, october)
    beth.send(Server.people.set_disabled(cy_id, true))
    expect endings(beth, october) == ["||", "Written off|Cy|Till fault"]
    kill()
    start([])
    expect endings(beth, october) == ["||", "Written off|Cy|Till fault"]
    expect endings(beth, november) == ["|Ann|"]
  })
}

test "only a bookkeeper's sheet has the notes, whoever counted or wrote them" {
  play(() => {
    (Cafe { beth, ann, bo, .. }, short_id) = short_at_one()
    (dee, dee_id) = invited("Dee", :bookkeeper)
    settle_as(dee, :written_off, [short_id], "Watch Ann")
    expect endings(dee)[2] == "Written off|Ann; Bo|Watch Ann" and endings(beth) == endings(dee)
    expect endings(bo)[2] == "Written off|Ann; Bo|" and endings(ann)[2] == "Written off||"
    beth.send(Server.people.set_role(dee_id, :staff))
    expect endings(signed_in("Dee")) == endings(ann)
  })
}

// ## Against the month's page

// Someone counts at the next hour. The counts share a few amounts, so that some stretches balance.
data Shift { is_anns: Bool, pounds: Pounds, ticks_ann: Bool, ticks_bo: Bool }
type Pounds = Int where 1 <= it <= 4

// A number picks a count, a stretch or a settlement.
type Act =
  | strike_out(u8)
  | make_takings(u8)
  | untick(u8)
  | write_off(u8, Remark)
  | miscount(u8, Remark)
  | undo(u8)

// Many acts can't be done to what they pick, and are refused.
fn try_act(act: Act, beth: TestClient, counts: [(TestClient, Text, Entry)]) {
  gaps = beth.send(Server.months.statement(february)).figures.gaps.sorted_by(it => it.until.time)
  reply = match act {
    :strike_out(pick) => {
      (author, id, _) = picked(counts, pick, 1)[0]
      author.post_call(Server.entries.strike_out(id, ""))
    }
    :make_takings(pick) => {
      (author, id, entry) = picked(counts, pick, 1)[0]
      author.post_call(Server.entries.correct(id, Entry { ..entry, kind: :takings }))
    }
    :untick(pick) => {
      (author, id, entry) = picked(counts, pick, 1)[0]
      author.post_call(Server.entries.correct(id, Entry { ..entry, on_duty: [] }))
    }
    :write_off(pick, note) =>
      beth.post_call(Server.settling.write_off(Seen.of(picked(gaps, pick, 1)), note))
    :miscount(pick, note) =>
      beth.post_call(Server.settling.miscount(Seen.of(picked(gaps, pick, 2)), note))
    :undo(pick) => {
      record = picked(records(beth), pick, 1).first() else return
      beth.post_call(Server.settling.undo(record.id))
    }
  }

  expect reply.status() < 500
}

// Up to `most` items in a row.
fn picked<T: Copy + Owned>(items: [T], pick: u8, most: Int) -> List<T> {
  if items.is_empty() { return [] }
  first = Int(pick) % items.size
  items[first..min(first + most, items.size)]
}

// Compares the last two columns with what the bookkeeper's page of the month is sent.
fn compare_with_page(beth: TestClient) {
  crews = beth.send(Server.duty.report(february)).crews
  standing = records(beth).filter(it => it.fate is :stands)
  rows = downloaded(beth)
  (ending, others) =
    (rows.filter(it => it.ends_a_stretch()), rows.filter(it => not it.ends_a_stretch()))
  expect others.all(row => row.joined(["On duty", "Why settled"]) == "|")
  expect ending.map(row => (row.under("On duty"), csv.unescape_formula(row.under("Why settled"))))
    == crews.map(
      (count_id, names) => (
        names.sorted().join("; "),
        Text(standing.first_where(it => it.gaps.any(gap => gap.id == count_id))?.note else ""),
      )
    )
}

test "the sheet agrees with the month's page, whatever is counted, struck out or settled" (
  shifts: [Shift; 6],
  acts: [Act; 8],
) {
  play(() => {
    (beth, (bo, bo_id), (ann, ann_id)) = (open_book(), invited("Bo"), invited("Ann"))
    var counts = List<(TestClient, Text, Entry)>()
    for i, shift in shifts {
      var entry = dated("02-23 1{i}:00", :count, Amount(Money.units(100 * shift.pounds)))
      if shift.ticks_ann { entry.on_duty.push(ann_id) }
      if shift.ticks_bo { entry.on_duty.push(bo_id) }
      author = if shift.is_anns { copy ann } else { copy bo }
      id = author.send(Server.entries.add(entry))
      counts.push((author, id, entry))
    }

    for act in acts {
      try_act(act, beth, counts)
      compare_with_page(beth)
    }

    // Staff get the bookkeeper's rows, with no note, and with all of a stretch's names or none.
    (full, staffs) = (downloaded(beth), downloaded(ann))
    expect staffs.size == full.size
    for i, row in staffs {
      expect row.common_cells() == full[i].common_cells() and row.under("Why settled") == ""
      names = row.under("On duty")
      expect names == "" or (row.under("By") == "Ann" and names == full[i].under("On duty"))
    }
  })
}

test "and so does the sample's" { play(() => compare_with_page(load_sample())) }
