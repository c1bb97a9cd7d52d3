import tasks
import server/scenarios { TestClient, kill, start }
import ./entries { Entry }
import ./main { play }
import ./months
import ./settling
import ./support/accounts { invited }
import ./support/actions { close_month, count, dated, enter, fates, open_book, seen, settle_as }
import ./support/books { Cafe, four_counts }
import ./support/dates { february, march }

with scenarios

type Afterwards =
  | milks_note
  | milk_an_hour_later
  | takings_after_it
  | takings_before_it
  | first_counts_note
  | last_counts_ticks
  | late_count
  | milk_moved_out
  | milk_struck_out
  | count_struck_out

test "a write-off lapses if its amount or its counts change, and not otherwise" {
  play(() => {
    (beth, (ann, ann_id)) = (open_book(), invited("Ann"))
    first = count(ann, "02-23 08:00", 100, [ann_id])
    milk = enter(ann, "02-23 09:00", :payout(:milk), 5)
    last = count(ann, "02-23 13:00", 85, [ann_id])
    settle_as(beth, :written_off, [last])
    change = Afterwards.all[each(0..10)]
    match change {
      :milks_note => correct(ann, milk, dated("02-23 09:00", :payout(:milk), 5, "Oat"))
      :milk_an_hour_later => correct(ann, milk, dated("02-23 10:00", :payout(:milk), 5))
      :takings_after_it => _ = enter(ann, "02-23 14:00", :takings, 20)
      :takings_before_it => _ = enter(ann, "02-23 08:00", :takings, 20)
      :first_counts_note => correct(ann, first, Entry {
        ..dated("02-23 08:00", :count, 100, "Opening"),
        on_duty: [ann_id],
      })
      :last_counts_ticks => correct(ann, last, dated("02-23 13:00", :count, 85))
      :late_count => _ = enter(ann, "02-23 10:00", :count, 95)
      :milk_moved_out => correct(ann, milk, dated("02-23 14:00", :payout(:milk), 5))
      :milk_struck_out => ann.send(Server.entries.strike_out(milk, ""))
      :count_struck_out => ann.send(Server.entries.strike_out(each(first, last), ""))
    }

    stands = change is :milks_note | :milk_an_hour_later | :takings_after_it | :takings_before_it
    expect fates(beth) == [if stands { "stands" } else { "lapsed" }]
    expect ann.send(Server.months.statement(february)).figures.short_split.unexplained
      == match change {
        :first_counts_note | :last_counts_ticks | :late_count => 1_000
        :milk_moved_out | :milk_struck_out => 1_500
        else => 0
      }
  })
}

fn correct(who: TestClient, id: Text, entry: Entry) {
  _ = who.send(Server.entries.correct(id, entry))
}

test "a count that's corrected ends the settlements on both sides of it, and no other" {
  play(() => {
    (Cafe { beth, ann, .. }, ends) = four_counts()
    settle_as(beth, :written_off, ends)
    correct(ann, ends[0], dated("02-23 10:00", :count, 99.80))
    expect fates(beth) == ["lapsed", "lapsed", "stands"]
  })
}

test "a miscount lapses whole, and stays lapsed when its stretch goes back to what it was" {
  play(() => {
    (Cafe { beth, ann, .. }, ends) = four_counts()
    settle_as(beth, :miscount, ends[..2])
    milk = enter(ann, each("02-23 09:00", "02-23 11:00"), :payout(:milk), 5)
    ann.send(Server.entries.strike_out(milk, ""))
    kill()
    start([])
    expect fates(beth) == ["lapsed"] and seen(beth, ends).value.all(it => it.settled is none)
    settle_as(beth, :miscount, ends[..2])
    expect fates(beth) == ["lapsed", "stands"]
  })
}

test "a receipt in one month ends a settlement in the next, and never one in a closed month" {
  play(() => {
    (Cafe { beth, ann, .. }, ends) = four_counts()
    overnight = enter(ann, "03-01 08:00", :count, 80)
    settle_as(beth, :written_off, ends[2..])
    settle_as(beth, :written_off, [overnight])
    _ = enter(ann, "02-28 12:00", :payout(:milk), 1)
    settle_as(beth, :written_off, [overnight])
    close_month(beth, february)
    ann.send(Server.entries.strike_out(overnight, ""))
    expect fates(beth) == ["stands"]
    expect beth.send(Server.settling.of_month(march)).map(it => it.fate is :lapsed(_))
      == [true, true]
  })
}

test "if a receipt races a write-off, the receipt is saved and the stretch is left unsettled" {
  play(() => {
    (Cafe { beth, ann, .. }, ends) = four_counts()
    writing_off = Server.settling.write_off(seen(beth, ends[2..]), "Gone")
    adding = Server.entries.add(dated("02-23 15:00", :payout(:milk), 6))
    simulate(only: [], () => {
      statuses = tasks.map_index(2, i => {
        if i == 0 { beth.post_call(writing_off).status() } else { ann.post_call(adding).status() }
      })

      expect statuses[1] == 200
        and fates(beth).join("") == if statuses[0] == 200 { "lapsed" } else { "" }
      expect seen(beth, ends[2..]).value.map(it => (it.difference, it.settled is none))
        == [(-900, true)]
    })
  })
}
