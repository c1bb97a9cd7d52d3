// Who worked a stretch, going by the ticks at its counts. duty.stet totals the shortages by that.
import server/backend { User }
import ./access
import ./account
import ./line { Line }
import ./state { State }
import ./stretches { Stretch }

// A stretch for which no one was ticked is put down to `nobody`.
pub type Worker = person(id: Text) | nobody

pub fn Worker.called(self, db: State) -> Text {
  match self {
    :person(id) => account.name_of(db, id)
    :nobody => "Nobody named"
  }
}

// `workers` has each one once, in the order of their ids, and is never empty. Unless `is_complete`,
// it leaves out the ticks of a count that the reader may not see.
pub data OnDuty { workers: List<Worker>, is_complete: Bool }

// The ticks are read apart from the rest, so that the proof in privacy.stet can follow them.
pub fn on_duty(db: State, reader: User, stretch: Stretch) -> OnDuty {
  join_ticks(ticked_counts(db, stretch).map(count => access.crew(db, reader, count.id)))
}

// The counts whose ticks say who worked a stretch: the one that ends it, and some that were in it.
fn ticked_counts(db: State, stretch: Stretch) -> List<Line> {
  stretch.struck_counts.filter(it => leaves_its_names(db, it)) + [stretch.count]
}

// A count that's corrected into another count takes its names with it. One that's struck out, or
// made another kind of line, leaves them, or that would pass its shortage to the next shift.
fn leaves_its_names(db: State, struck_count: Line) -> Bool {
  correction = db.lines.all_with_key(it => it.corrections, struck_count.id).values().first()
  correction?.kind != :count
}

// Takes the ids that were ticked at each count, or none where they're hidden.
fn join_ticks(ticks: [List<Text>?]) -> OnDuty {
  var ids = Set<Text>()
  for ticked in ticks {
    for id in ticked else [] { ids.add(id) }
  }

  OnDuty {
    workers: if ids.is_empty() {
      [:nobody]
    } else {
      ids.keys().sorted().map(id => :person(id: id))
    },
    is_complete: ticks.all(it => it is not none),
  }
}
