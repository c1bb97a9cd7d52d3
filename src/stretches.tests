import ../share/kinds { Kind }
import ../share/money { Amount, Money }
import ./line { Strike }

fn hour(n: Int) -> Moment { Moment.epoch() + 1h * n }

// Adds a line that's dated at one hour and written at another.
fn put(edit db: State, at: Int, kind: Kind, amount: Amount, written: Int? = none) -> Text {
  id = db.lines.size().zero_pad(4)
  written_at = hour(written else at)
  db.lines.insert(id, Line { id, kind, amount, note: "", at: hour(at), author_id: "", written_at })
  id
}

fn strike(edit db: State, id: Str, at: Int) {
  _ = db.lines.update(id, it => {
    it.struck = Strike { at: hour(at), reason: "", is_replaced: false }
  })
}

fn differences(db: State) -> List<(Cents, Cents)> {
  read(db, hour(0)).stretches().map(it => (it.first_difference, it.difference))
}

test "a late receipt shrinks its own stretch's shortage, and leaves the drawer alone" {
  var db = State {}
  _ = put(edit db, 1, :count, 100)
  _ = put(edit db, 2, :takings, 50)
  _ = put(edit db, 4, :count, 138)
  _ = put(edit db, 5, :banked, 30)
  _ = put(edit db, 6, :count, 109)
  _ = put(edit db, 7, :float_added, 20)
  expect differences(db) == [(-1200, -1200), (100, 100)]

  _ = put(edit db, 3, :payout(:milk), 8.40, written: 9)
  expect differences(db) == [(-1200, -360), (100, 100)]
  expect read(db, hour(each(0, 5, 8))).held_after() == 12_900
}

test "a line at the very moment of a count comes before it" {
  var db = State {}
  _ = put(edit db, 1, :count, 100)
  _ = put(edit db, 2, :count, 95)
  _ = put(edit db, 2, :payout(:milk), 5, written: 3)
  expect differences(db) == [(-500, 0)] and read(db, hour(0)).held_after() == 9_500
}

test "only a line that's struck out after the count makes a change to its stretch" {
  var db = State {}
  _ = put(edit db, 1, :count, 100)
  strike(edit db, put(edit db, 2, :takings, 7), 3)
  strike(edit db, put(edit db, 2, :takings, 20), 5)
  strike(edit db, put(edit db, 2, :takings, 3, written: 5), 6)
  _ = put(edit db, 4, :count, 100)
  expect differences(db) == [(-2000, 0)]
}

test "what was written on time isn't late for a count that's moved past it" {
  var db = State {}
  _ = put(edit db, 1, :count, 100)
  original = put(edit db, 2, :count, 95)
  _ = put(edit db, 3, :payout(:milk), 5)
  strike(edit db, original, 5)
  _ = db.lines.update(put(edit db, 4, :count, 95, written: 5), it => { it.corrects = original })
  expect differences(db) == [(0, 0)]
}

test "an empty book has no sums, and no stretches" {
  expect read(State {}, hour(0)) == Period { held_before: none, rows: [] }
}

// ## Against a plain model, which goes by the lines' dates and never sorts them

type Hour = Int where 0 <= it <= 11
data Jotting { at: Hour, kind: Kind, cents: u8, is_struck: Bool }

fn Jotting.signed(self) -> Int {
  if @kind is :count { 0 } else if @kind is :takings | :float_added { @cents } else { -Int(@cents) }
}

// What should be in the drawer at the end of an hour, going by the counts made before `counted_by`.
fn model_held(standing: [Jotting], through: Int, counted_by: Int) -> Int? {
  count = try standing.filter(it => it.kind is :count and it.at < counted_by).max_by(it => it.at)
  Int(count.cents) + standing.filter(it => count.at < it.at <= through).sum(it => it.signed())
}

test "any period agrees with the model, in whatever order the lines were written" (
  jottings: List<Jotting>,
  start: Hour,
  length: Hour,
) {
  var db = State {}, standing = List<Jotting>()
  for it in jottings {
    // The server refuses a second count at one moment.
    if it.kind is :count and standing.any(other => other.kind is :count and other.at == it.at) {
      continue
    }

    id = put(edit db, it.at, it.kind, Amount(Money.units(it.cents)))
    if it.is_struck { strike(edit db, id, 20) } else { standing.push(it) }
  }

  end = start + length
  period = read(db, hour(start), hour(end))
  expect period.held_before == model_held(standing, start - 1, start)
  expect period.held_after() == model_held(standing, end - 1, end)

  // A month's statement relies on this.
  change = period.rows.sum(row => row.line.flow()) + period.stretches().sum(it => it.difference)
  began_with = if period.held_before is none { period.opening_float() } else { period.held_before }
  expect began_with.map(began => began + change) == period.held_after()

  counts = standing.filter(it => it.kind is :count)
  ends = counts.filter(it => start <= it.at < end and counts.any(other => other.at < it.at))
  expect period.stretches().map(it => (it.count.at, it.difference))
    == ends
      .sorted_by(it => it.at)
      .map(
        it => (
          hour(it.at),
          it.cents - (model_held(standing, it.at, it.at) else panic("one is before it")),
        )
      )
}
