// Narrows the roster of many stands to the records that one of them needs.
part of roster

// Returns just the records that bear on a stand's crew: the work at its counter, or in a kitchen
// while that supplies it, and any supervising that overlaps such work. A ledger works out the crew
// again at each change in its roster, so any other record would only slow it down.
pub fn Roster.for_stand(self, stand: PlaceId) -> Roster {
  claim if succeeds { result.is_narrowed_from(self, stand) }

  supplies = @supplies.filter(supply => supply.stand_id == stand)
  serving = @work_for(stand, supplies)
  Roster { assignments: serving + @supervising_during(serving), supplies, agreements: @agreements }
}

// This and `supervising_during` can take long enough that they have to give way to other requests.
// They're loops because the prover doesn't follow a `filter` whose test does that.
fn Roster.work_for(self, stand: PlaceId, supplies: [Supply]) -> List<Assignment> {
  claim if succeeds {
    every job in result { @assignments.has(job) }
  }

  claim if succeeds {
    every job in @assignments {
      if job.role != :supervisor and (job.place_id == stand or is_supplying(job, supplies)) {
        result.has(job)
      }
    }
  }

  kitchens = Set.of(supplies.map(supply => supply.kitchen_id))
  var found = List<Assignment>()
  for job in @assignments {
    // Most work is at other places, which the set rules out quickly. Only the rest needs the slow
    // search for a supply at the same time.
    may_serve = job.place_id == stand or kitchens.has(job.place_id)
    if job.role == :supervisor or not may_serve { continue }

    give_way()
    if job.place_id == stand or is_supplying(job, supplies) { found.push(job) }
  }

  found
}

fn is_supplying(job: Assignment, supplies: [Supply]) -> Bool {
  supplies.any(supply => supply.kitchen_id == job.place_id and supply.span().overlaps(job.span()))
}

fn Roster.supervising_during(self, work: [Assignment]) -> List<Assignment> {
  claim if succeeds {
    every job in result { @assignments.has(job) }
  }

  claim if succeeds {
    every job in @assignments {
      if job.role == :supervisor and is_alongside(job, work) { result.has(job) }
    }
  }

  workers = Set.of(work.map(job => job.worker_id))
  var found = List<Assignment>()
  for job in @assignments {
    if job.role != :supervisor or not workers.has(job.worker_id) { continue }
    give_way()
    if is_alongside(job, work) { found.push(job) }
  }

  found
}

fn is_alongside(job: Assignment, others: [Assignment]) -> Bool {
  others.any(other => other.worker_id == job.worker_id and other.span().overlaps(job.span()))
}

// ## Why narrowing changes no crew

// It lacks only records that have no bearing on the stand's crew.
pub spec fn Roster.is_narrowed_from(self, whole: Roster, stand: PlaceId) -> Bool {
  @agreements == whole.agreements
    and every supply in @supplies { whole.supplies.has(supply) }
    and every supply in whole.supplies {
      if supply.stand_id == stand { @supplies.has(supply) }
    }
    and every job in @assignments { whole.assignments.has(job) }
    and every job in whole.assignments {
      every at: Moment {
        if job.role != :supervisor and whole.serves(job, stand, at) {
          @assignments.has(job)
            and @supervises(job.worker_id, at) == whole.supervises(job.worker_id, at)
        }
      }
    }
}

// Nothing calls this, but it isn't a leftover. A ledger's claims are about the roster that it was
// given, and parts.stet claims that each of those `is_narrowed_from` what was read. This is the
// last link: a crew that's right for the narrowed roster is right for the whole one. README.md's
// account of the proofs rests on it.
pub proof fn narrowing_keeps_crew(
  own: Roster,
  whole: Roster,
  crew: [Member],
  stand: PlaceId,
  at: Moment,
) {
  require own.is_narrowed_from(whole, stand), own.is_crew(crew, stand, at)
  claim whole.has_agreement(at) == own.has_agreement(at)
  claim whole.is_crew(crew, stand, at)
}
