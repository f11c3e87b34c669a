// Spans of time, such as a shift or the period of a statement.
import sql { Row }

// A span includes its start but not its end, so two that meet have no moment in common. One with no
// end is still going on, and one that ends at its start is empty.
pub data Span { starts_at: Moment, ends_at: Moment? }
pub Span is Row

pub fn Span.has(self, at: Moment) -> Bool { @starts_at <= at and not @is_over_by(at) }

pub fn Span.is_over_by(self, at: Moment) -> Bool { @ends_at is some(end) and end <= at }
