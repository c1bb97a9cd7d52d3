// Finds the stretches that the bookkeeper has picked, to ask about or to settle.
import calls { Seen }
import ./months
import ./shown_stretch { ShownStretch }
import ./span { Span }
import ./state { State }

const look_again = "A stretch has changed since you looked, so nothing was saved. Look again."

pub spec fn was_seen(span: Span, gaps: [ShownStretch]) -> Bool {
  any gap in gaps {
    gap.since_id == span.since_id and gap.id == span.until_id and gap.difference == span.difference
  }
}

// Refuses unless they're all of one open month, are unsettled, don't balance, and are just as she
// saw them.
pub fn as_seen(db: State, now: Moment, seen: Seen<List<ShownStretch>>) -> List<Span> {
  claim if succeeds {
    every span in result { was_seen(span, seen.value) }
  }

  gaps = seen.value
  first = gaps.first() else fail calls.invalid("Choose a stretch.")
  if Set.of(gaps.map(it => copy it.id)).size < gaps.size {
    fail calls.invalid("Choose each stretch once.")
  }

  month = first.until.date.year_month()
  if gaps.any(it => it.until.date.year_month() != month) {
    fail calls.invalid("Those stretches belong to different months.")
  }

  calendar = months.calendar_with(db, month, now)
  in_month = Map.of(months.read(db, calendar, month).stretches(), it => (copy it.count.id, copy it))
  found = gaps.filter_map(gap => copy in_month.get(gap.id))
  seen.check_unchanged(found.map(stretch => ShownStretch(stretch, calendar)), message: look_again)

  spans = found.map(stretch => stretch.span())
  if spans.any(it => it.until < db.open_from) { fail calls.invalid("That month has been closed.") }

  if spans.any(it => it.difference == 0) { fail calls.invalid("That stretch balances.") }
  if found.any(it => it.settled is not none) {
    fail calls.invalid("That stretch is already settled.")
  }

  spans
}
