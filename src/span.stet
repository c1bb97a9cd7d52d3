// A stretch as it was at some time, for a question or a settlement to keep.
import ../share/money { Cents }

// The ids are those of the counts at its ends. `difference` is negative for a shortage.
pub data Span { since_id: Text, until_id: Text, since: Moment, until: Moment, difference: Cents }
