// The screens and the form have only minutes, though a line that's "just now" has its exact time.
import ./line { Line }
import ./state { State }

// When its minute began. Every zone's clocks are a whole number of minutes from UTC.
pub fn start_of(at: Moment) -> Moment { at.round_down(1m) }

// The lines that are dated in the same minute as `at`, struck through or not, in the book's order.
pub fn lines_in(db: State, at: Moment) -> List<Line> {
  start = start_of(at)
  db.lines.all_by(it => it.order).from((start, 0)).before((start + 1m, 0)).values()
}
