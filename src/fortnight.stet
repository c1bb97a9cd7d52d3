// Two made-up weeks at a small café. This keeps track of what's really in the drawer, so that each
// count finds just what the day's mishaps have left there.
import ../share/kinds { Category, Kind, Note }
import ../share/money { Cents }

pub const days = 14

pub table Hand | first_name: Str {
  maya         | "Maya"
  tom          | "Tom"
  priya        | "Priya"
  jonas        | "Jonas"
}

// A line of the sample. `day` counts from 0, and `clock` is a time such as 1315.
pub data Jotting {
  day: Int,
  clock: Int,
  by: Hand,
  kind: Kind,
  cents: Cents,
  note: Note = "",
  on_duty: List<Hand> = [],
  days_late: Int = 0,
  mistyped_as: Cents? = none,
}

// `fate` says whether a payout was written down at once, some days later, or never.
data Errand {
  day: Int,
  clock: Int,
  what_for: Category,
  cents: Cents,
  note: Note,
  fate: Fate = :written,
}

type Fate = written | late(Int) | forgotten | mistyped(Cents)

const errands: List<Errand> = [
  Errand { day: 0, clock: 910, what_for: :milk, cents: 1_260, note: "Corner shop, 8 pints" },
  Errand { day: 1, clock: 1420, what_for: :supplies, cents: 1_899, note: "Takeaway lids" },
  Errand { day: 2, clock: 1505, what_for: :cleaning, cents: 1_500, note: "", fate: :forgotten },
  Errand { day: 3, clock: 815, what_for: :bakery, cents: 2_340, note: "Extra sourdough" },
  Errand { day: 4, clock: 1040, what_for: :milk, cents: 720, note: "Oat milk", fate: :late(2) },
  Errand { day: 5, clock: 1130, what_for: :refunds, cents: 380, note: "Wrong order" },
  Errand { day: 6, clock: 1545, what_for: :repairs, cents: 3_500, note: "Grinder burrs" },
  Errand { day: 7, clock: 905, what_for: :milk, cents: 1_260, note: "Corner shop, 8 pints" },
  Errand { day: 8, clock: 1015, what_for: :produce, cents: 615, note: "", fate: :forgotten },
  Errand { day: 9, clock: 1430, what_for: :cleaning, cents: 1_500, note: "Window cleaner" },
  Errand { day: 10, clock: 850, what_for: :produce, cents: 1_175, note: "Berries and mint" },
  Errand {
    day: 11,
    clock: 1510,
    what_for: :milk,
    cents: 840,
    note: "Receipt was in my apron",
    fate: :late(1),
  },
  Errand { day: 11, clock: 1600, what_for: :supplies, cents: 450, note: "", fate: :forgotten },
  Errand {
    day: 12,
    clock: 1120,
    what_for: :bakery,
    cents: 1_680,
    note: "Scones",
    fate: :mistyped(6_180),
  },
  Errand { day: 13, clock: 820, what_for: :milk, cents: 945, note: "Corner shop, 6 pints" },
]

// Change that was given wrongly, by day and by the time that its shift ended.
table wrong_change(day: Int, ends: Int) -> Cents {
  1  | 1300 => -50
  6  | 1730 => 120
  10 | 1300 => -20
  _  | _    => 0
}

const float = 15_000

data Story { jottings: List<Jotting> = [], in_drawer: Cents = float }

pub fn jottings() -> List<Jotting> {
  var story = Story {}
  for day in 0..days {
    morning: List<Hand> = if day % 3 == 2 { [:priya, :maya] } else { [:maya, :jonas] }
    afternoon: List<Hand> = if day % 2 == 0 { [:tom] } else { [:tom, :priya] }
    story.count(day, 730, morning[0], [], "Opening up")
    story.shift(day, 730, 1300, morning, takings: 16_400 + (day * 3_170) % 7_900)
    story.shift(day, 1300, 1730, afternoon, takings: 9_800 + (day * 2_310) % 6_100)
  }

  story.jottings
}

fn Story.shift(edit self, day: Int, starts: Int, ends: Int, crew: List<Hand>, takings: Cents) {
  by = crew[0]
  for errand in errands {
    if errand.day == day and starts < errand.clock < ends { @run(errand, crew[crew.size - 1]) }
  }

  is_closing = ends == 1730
  clock = if is_closing { 1715 } else { 1250 }
  @jottings.push(Jotting { day, clock, by, kind: :takings, cents: takings, note: "Till reading" })
  @in_drawer += takings + wrong_change(day, ends)
  if is_closing {
    notes = (@in_drawer - float) / 1_000 * 1_000
    @jottings.push(Jotting {
      day,
      clock: 1720,
      by,
      kind: :banked,
      cents: notes,
      note: "Night safe",
    })

    @in_drawer -= notes
  }

  @count(day, ends, by, crew, if is_closing { "Closing up" } else { "Change of shift" })
}

fn Story.run(edit self, errand: Errand, by: Hand) {
  Errand { day, clock, what_for, cents, note, fate } = errand
  @in_drawer -= cents
  payout = Jotting { day, clock, by, kind: :payout(what_for), cents, note }
  match fate {
    :written => @jottings.push(payout)
    :late(days_late) => @jottings.push(Jotting { ..payout, days_late })
    :mistyped(typed) => @jottings.push(Jotting { ..payout, mistyped_as: typed })
    :forgotten => {}
  }
}

fn Story.count(edit self, day: Int, clock: Int, by: Hand, on_duty: List<Hand>, note: Note) {
  @jottings.push(Jotting { day, clock, by, kind: :count, cents: @in_drawer, note, on_duty })
}
