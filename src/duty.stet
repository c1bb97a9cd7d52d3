// Who was on duty, and a month's shortages totaled by that. Only the bookkeeper sees the totals.
import fields
import time { YearMonth }
import unicode
import extra/text_order
import server/backend { Now, User }
import ../share/money { Cents }
import ./access
import ./account
import ./afterwards
import ./figures { shortage, surplus }
import ./line { Line }
import ./months
import ./roles { Bookkeeper }
import ./state { State }
import ./stretches { Period, Stretch }

// `short` and `over` have the whole of each stretch that this person worked, less any miscount.
// `share` has those shortages divided evenly among the people on duty, so the shares add up to the
// month's shortage, less its miscounts.
pub data DutyTotal {
  key id: Text,
  name: Text,
  stretches: Int = 0,
  short_stretches: Int = 0,
  short: Cents = 0,
  share: Cents = 0,
  over: Cents = 0,
}

pub DutyTotal is fields.Fields

// `totals` has the largest share first. `crews` has each stretch's names, by its count's id, and
// `changed_by` has the names of those who changed its counts afterwards.
pub data DutyReport {
  totals: List<DutyTotal>,
  crews: Map<Text, List<Text>>,
  changed_by: Map<Text, List<Text>>,
}

// Stands for the crew of a stretch for which nobody was ticked.
const nobody = ""

export query report(bookkeeper: Bookkeeper, now: Now, db: State, month: YearMonth) -> DutyReport {
  period = months.read(db, months.calendar_with(db, month, now), month)
  report_on(db, User.of_staff(bookkeeper), period)
}

// This has only the names that `user` may see.
pub fn report_on(db: State, user: User, period: Period) -> DutyReport {
  stretches = period.stretches()
  var totals = Map<Text, DutyTotal>(), crews = Map<Text, List<Text>>()
  for stretch in stretches {
    crew = crew_of(ticks_on(db, user, stretch))
    crews[stretch.count.id] = crew.map(id => name_of(db, id))
    difference = stretch.beyond_miscount()
    for i, share in even_shares(shortage(difference), crew.size) {
      edit total =
        totals.get_or_insert(crew[i], DutyTotal { id: crew[i], name: name_of(db, crew[i]) })
      total.add(difference, share)
    }
  }

  var changed_by = Map<Text, List<Text>>()
  for count_id, ids in afterwards.changers(db, stretches) {
    changed_by[count_id] =
      ids.keys().map(id => name_of(db, id)).sorted_by(it => text_order.sort_key(it))
  }

  DutyReport { totals: totals.values().sorted_by(it => -it.share), crews, changed_by }
}

fn DutyTotal.add(edit self, difference: Cents, share: Cents) {
  @stretches += 1
  if difference < 0 { @short_stretches += 1 }
  @short += shortage(difference)
  @share += share
  @over += surplus(difference)
}

// The names that the totals use for a stretch, in alphabetical order. It's none unless `user` may
// see them all, since a part of the list would pass for the whole. The ticks are read apart from
// the rest, so that the proof in privacy.stet can follow them.
pub fn names_on(db: State, user: User, stretch: Stretch) -> List<Text>? {
  names_in(db, ticks_on(db, user, stretch))
}

fn names_in(db: State, ticks: [List<Text>?]) -> List<Text>? {
  if ticks.any(it => it is none) { return none }
  names = crew_of(ticks).map(id => name_of(db, id))

  // A deleted invitation frees its name, so two accounts can have had the same one.
  by_key = Map.of(names, name => (unicode.name_key(name), copy name))
  by_key.values().sorted_by(it => text_order.sort_key(it))
}

// The ids that were ticked at each count that says who worked a stretch, or none for a count whose
// ticks `user` may not see.
fn ticks_on(db: State, user: User, stretch: Stretch) -> List<List<Text>?> {
  naming_counts(db, stretch).map(count => access.crew(db, user, count.id))
}

fn naming_counts(db: State, stretch: Stretch) -> List<Line> {
  stretch.struck_counts.filter(it => leaves_its_names(db, it)) + [stretch.count]
}

fn crew_of(ticks: [List<Text>?]) -> List<Text> {
  var ids = Set<Text>()
  for ticked in ticks {
    for id in ticked else [] { ids.add(id) }
  }

  if ids.is_empty() { [nobody] } else { ids.keys().sorted() }
}

// A count that's corrected into another count takes its names with it. One that's struck out, or
// made another kind of line, leaves them, or that would pass its shortage to the next shift.
fn leaves_its_names(db: State, struck_count: Line) -> Bool {
  correction = db.lines.all_with_key(it => it.corrections, struck_count.id).values().first()
  correction?.kind != :count
}

fn name_of(db: State, id: Str) -> Text {
  if id == nobody { "Nobody named" } else { account.name_of(db, id) }
}

fn even_shares(whole: Cents, people: Int) -> List<Cents> {
  require whole >= 0 and people > 0
  claim result.size == people and result.sum() == whole
  claim every share in result { whole / people <= share <= whole / people + 1 }

  var shares = List<Cents>()
  for i in 0..people {
    invariant shares.sum() == i * (whole / people) + min(i, whole % people)

    shares.push(whole / people + (if i < whole % people { 1 } else { 0 }))
  }

  shares
}

expect even_shares(1_000, 3) == [334, 333, 333]
