// Spans of time, such as a shift or the period of a statement.
import sql { Row }

// A span includes its start but not its end, so two that meet have no moment in common. One with no
// end is still going on, and one that ends at its start is empty.
pub data Span { starts_at: Moment, ends_at: Moment? }
pub Span is Row

pub fn Span.has(self, at: Moment) -> Bool { @starts_at <= at and not @is_over_by(at) }

pub fn Span.is_over_by(self, at: Moment) -> Bool { @ends_at is some(end) and end <= at }

pub fn Span.is_empty(self) -> Bool { @is_over_by(@starts_at) }

pub fn Span.overlaps(self, other: Span) -> Bool {
  claim result == any at: Moment { is_during(self, at) and is_during(other, at) }

  later_start = max(@starts_at, other.starts_at)
  @has(later_start) and other.has(later_start)
}

// Returns the shortest span that includes both.
pub fn Span.extended_to(self, other: Span) -> Span {
  claim every at: Moment {
    if is_during(self, at) or is_during(other, at) { is_during(result, at) }
  }

  ends_at = if @ends_at is some(a) and other.ends_at is some(b) { some(max(a, b)) } else { none }
  Span { starts_at: min(@starts_at, other.starts_at), ends_at }
}

// Divides it at each of those moments that's inside it, and later than the cuts before.
pub fn Span.split_at(self, cuts: [Moment]) -> List<Span> {
  // Whatever the cuts are, each of its moments is in just one part, and no other is in any.
  claim every at: Moment {
    result.count(part => is_during(part, at)) == if is_during(self, at) { 1 } else { 0 }
  }

  var parts = List<Span>(), rest = self
  for cut in cuts {
    invariant rest.ends_at == @ends_at and @starts_at <= rest.starts_at

    if rest.starts_at < cut and rest.has(cut) {
      parts.push(Span { ..rest, ends_at: cut })
      rest.starts_at = cut
    }
  }

  parts.push(rest)
  parts
}

// Claims use this in place of `has`, so that they don't share its mistakes.
pub spec fn is_during(span: Span, at: Moment) -> Bool {
  span.starts_at <= at and (span.ends_at is none or (span.ends_at is some(end) and at < end))
}
