// The bookkeeper's decision that a stretch needs no more explaining.
import ../share/money { Cents }
import ../share/ways { Way }
import ./span { Span }

// A miscount's earlier stretch is first.
pub type Terms = write_off(Span) | miscount(Span, Span)

pub type Ending = lapsed(at: Moment) | undone(by_id: Text, at: Moment)

// Its note is saved apart, since everyone may know the rest.
pub data Settlement { terms: Terms, by_id: Text, at: Moment, ended: Ending? = none }

pub fn Settlement.stands(self) -> Bool { @ended is none }

pub fn Terms.spans(self) -> List<Span> {
  match self {
    :write_off(span) => [span]
    :miscount(first, second) => [first, second]
  }
}

pub fn Terms.since(self) -> Moment {
  match self {
    :write_off(first) | :miscount(first, _) => first.since
  }
}

// When its last stretch ends, which decides its month.
pub fn Terms.until(self) -> Moment {
  match self {
    :write_off(last) | :miscount(_, last) => last.until
  }
}

pub fn Terms.way(self) -> Way {
  if self is :write_off(_) { :written_off } else { :miscount }
}

// How much of each of its stretches is a miscount.
pub fn Terms.miscounted(self) -> Cents {
  match self {
    :write_off(_) => 0
    :miscount(first, second) => ways.miscounted(first.difference, second.difference)
  }
}
