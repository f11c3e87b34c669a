// What a correction does to the assignments that meet the corrected one, such as the other side of
// a move. A preview and the correction itself both get that from here.
import error
import ./roster { Assignment }
import ./span { Span }

// `kept` is the neighbor's new times.
pub data Cut { neighbor: Assignment, kept: Span }

// Returns the changes to `others` that make room for `job` to have these times.
pub fn cuts(job: Assignment, times: Span, others: [Assignment]) -> List<Cut> {
  others.filter_map(neighbor => Cut { neighbor, kept: try cut_back(job, times, neighbor) })
}

// Returns none if `other` stays as it is.
fn cut_back(job: Assignment, times: Span, other: Assignment) -> Span? {
  span = other.span()
  if other.worker_id != job.worker_id or span.is_empty() { return none }

  (precedes, follows) = (span.ends_at == job.starts_at, job.ends_at == span.starts_at)
  if follows and times.ends_at is none { fail passes_neighbor() }
  if not (precedes or follows) or not times.overlaps(span) { return none }

  kept = if follows and times.ends_at is some(end) {
    Span { ..span, starts_at: end }
  } else {
    Span { ..span, ends_at: times.starts_at }
  }

  if kept.ends_at is some(end) and end < kept.starts_at { fail passes_neighbor() }
  kept
}

fn passes_neighbor() -> error.Error {
  error.conflict("those times go past the assignment before or after", code: "passes_neighbor")
}
