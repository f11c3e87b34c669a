// What a correction does to the assignments that meet the corrected one, such as the other side of
// a move. A preview and the correction itself both get that from here.
import error
import ./records { Assignment }
import ./span { Span, is_during }

// `kept` is the neighbor's new times.
pub data Cut { neighbor: Assignment, kept: Span }

// Returns the changes to `others` that make room for `job` to have these times.
pub fn cuts(job: Assignment, times: Span, others: [Assignment]) -> List<Cut> {
  // Nobody is left on both sides of a move at once.
  claim if succeeds {
    every other in others {
      every at: Moment {
        if is_neighbor(other, job) and is_during(other.span(), at) and is_during(times, at) {
          any cut in result { cut.neighbor == other }
        }
      }
    }
  }

  // Only neighbors are cut, and what's kept is theirs already and clear of the new times.
  claim if succeeds {
    every cut in result {
      others.has(cut.neighbor) and is_neighbor(cut.neighbor, job) and every at: Moment {
        if is_during(cut.kept, at) {
          is_during(cut.neighbor.span(), at) and not is_during(times, at)
        }
      }
    }
  }

  // A neighbor is cut only if the times overlap it, and no further than to meet them.
  claim if succeeds {
    every cut in result {
      Cut { neighbor, kept } = cut
      times.overlaps(neighbor.span())
        and ((kept.starts_at == neighbor.starts_at and kept.ends_at == times.starts_at)
          or (times.ends_at == kept.starts_at and kept.ends_at == neighbor.ends_at))
    }
  }

  // Restoring a canceled assignment never takes away supervising, which would give its worker tips.
  claim if succeeds and job.ends_at == job.starts_at {
    every cut in result { cut.neighbor.role != :supervisor }
  }

  // Times are refused just if they go past a neighbor. No saved span ends before it starts.
  claim if not (job.ends_at is some(end) and end < job.starts_at) {
    fails == any other in others { is_neighbor(other, job) and passes(times, other, job) }
  }

  others.filter_map(neighbor => Cut { neighbor, kept: try cut_back(job, times, neighbor) })
}

// Returns none if `other` stays as it is.
fn cut_back(job: Assignment, times: Span, other: Assignment) -> Span? {
  span = other.span()
  if other.worker_id != job.worker_id or span.is_empty() { return none }
  if other.role == :supervisor and job.span().is_empty() { return none }

  (precedes, follows) = (span.ends_at == job.starts_at, job.ends_at == span.starts_at)
  if follows and times.ends_at is none { fail passes_neighbor() }
  if not (precedes or follows) or not times.overlaps(span) { return none }

  kept = if follows and times.ends_at is some(end) {
    Span { ..span, starts_at: end }
  } else {
    Span { ..span, ends_at: times.starts_at }
  }

  if kept.ends_at is some(end) and end < kept.starts_at { fail passes_neighbor() }
  kept
}

fn passes_neighbor() -> error.Error {
  error.conflict("those times go past the assignment before or after", code: "passes_neighbor")
}

// ## The terms of the claims

spec fn is_neighbor(other: Assignment, job: Assignment) -> Bool {
  other.worker_id == job.worker_id
    and is_during(other.span(), other.starts_at)
    and (other.role != :supervisor or is_during(job.span(), job.starts_at))
    and (other.ends_at == job.starts_at or job.ends_at == other.starts_at)
}

// The times reach both sides of the neighbor's far end. Having no end passes any that follows.
spec fn passes(times: Span, neighbor: Assignment, job: Assignment) -> Bool {
  if neighbor.ends_at == job.starts_at {
    times.starts_at < neighbor.starts_at and is_during(times, neighbor.starts_at)
  } else {
    times.ends_at is none
      or (neighbor.ends_at is some(end) and times.starts_at < end and is_during(times, end))
  }
}
