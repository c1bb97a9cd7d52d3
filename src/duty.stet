// A month's shortages, totaled by who was on duty. Only the bookkeeper sees them.
import fields
import time { YearMonth }
import extra/text_order
import server/backend { Now, User }
import ../share/money { Cents }
import ./account
import ./afterwards
import ./crews { Worker }
import ./figures { shortage, surplus }
import ./months
import ./roles { Bookkeeper }
import ./state { State }
import ./stretches { Period }

// `short` and `over` have the whole of each stretch that this person worked, less any miscount.
// `share` has those shortages divided evenly among the people on duty, so the shares add up to the
// month's shortage, less its miscounts.
pub data DutyTotal {
  key worker: Worker,
  name: Text,
  stretches: Int = 0,
  short_stretches: Int = 0,
  short: Cents = 0,
  share: Cents = 0,
  over: Cents = 0,
}

pub DutyTotal is fields.Fields

// `totals` has the largest share first. `crews` has each stretch's names, by its count's id, and
// `changed_by` has the names of those who changed its counts afterwards.
pub data DutyReport {
  totals: List<DutyTotal>,
  crews: Map<Text, List<Text>>,
  changed_by: Map<Text, List<Text>>,
}

export query report(bookkeeper: Bookkeeper, now: Now, db: State, month: YearMonth) -> DutyReport {
  period = months.read(db, months.calendar_with(db, month, now), month)
  report_on(db, User.of_staff(bookkeeper), period)
}

// This has only the names that `user` may see.
pub fn report_on(db: State, user: User, period: Period) -> DutyReport {
  stretches = period.stretches()
  var totals = Map<Worker, DutyTotal>(), names = Map<Text, List<Text>>()
  for stretch in stretches {
    workers = crews.on_duty(db, user, stretch).workers
    names[stretch.count.id] = workers.map(worker => worker.called(db))
    difference = stretch.beyond_miscount()
    for i, share in even_shares(shortage(difference), workers.size) {
      worker = workers[i]
      edit total = totals.get_or_insert(worker, DutyTotal { worker, name: worker.called(db) })
      total.add(difference, share)
    }
  }

  var changed_by = Map<Text, List<Text>>()
  for count_id, ids in afterwards.changers(db, stretches) {
    changed_by[count_id] =
      ids.keys().map(id => account.name_of(db, id)).sorted_by(it => text_order.sort_key(it))
  }

  DutyReport { totals: totals.values().sorted_by(it => -it.share), crews: names, changed_by }
}

fn DutyTotal.add(edit self, difference: Cents, share: Cents) {
  @stretches += 1
  if difference < 0 { @short_stretches += 1 }
  @short += shortage(difference)
  @share += share
  @over += surplus(difference)
}

fn even_shares(whole: Cents, people: Int) -> List<Cents> {
  require whole >= 0 and people > 0
  claim result.size == people and result.sum() == whole
  claim every share in result { whole / people <= share <= whole / people + 1 }

  var shares = List<Cents>()
  for i in 0..people {
    invariant shares.sum() == i * (whole / people) + min(i, whole % people)

    shares.push(whole / people + (if i < whole % people { 1 } else { 0 }))
  }

  shares
}

expect even_shares(1_000, 3) == [334, 333, 333]
