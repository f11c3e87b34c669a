// Who works where and when, and so who shares a tip.
import ./ids { AccountId, PlaceId }
import ./pace { give_way }
import ./records { Agreement, Assignment, Role, Supply, Weights }
import ./span { Span, is_during }
import ./split { Weight }

pub data Roster {
  assignments: List<Assignment>,
  supplies: List<Supply>,
  agreements: List<Agreement>,
}

// Someone who shares a tip, and the role that they share it in.
pub data Member { worker_id: AccountId, role: Role, weight: Weight }

pub fn Roster.weights_at(self, at: Moment) -> Weights? {
  claim (result is not none) == @has_agreement(at)
  claim if result is some(weights) {
    any agreement in @agreements { @is_in_force(agreement, at) and agreement.weights == weights }
  }

  started = @agreements.filter(agreement => agreement.starts_at <= at)
  started.max_by(agreement => (agreement.starts_at, agreement.id))?.weights
}

// Returns the people who share a tip that's left at `stand` for an order made at that moment. They
// are in order of id, so the order of the roster has no effect on who gets an odd cent.
pub fn Roster.crew(self, stand: PlaceId, at: Moment, weights: Weights) -> List<Member> {
  // Nobody shares while acting as a supervisor, here or anywhere else.
  claim every member in result { not @supervises(member.worker_id, at) }

  // Nobody has two shares.
  claim every member in result {
    result.count(other => other.worker_id == member.worker_id) == 1
  }

  // Each member serves the stand in their role, and has the weight that was agreed for it.
  claim every member in result { @is_earned(member, stand, at, weights) }

  // Nobody is left out, and someone who serves in two roles has the larger weight.
  claim every job in @assignments {
    if @serves(job, stand, at)
        and not @supervises(job.worker_id, at)
        and weights.for_role(job.role) > 0 {
      any member in result {
        member.worker_id == job.worker_id and member.weight >= weights.for_role(job.role)
      }
    }
  }

  supplies = @supplies.filter(supply => supply.stand_id == stand and supply.span().has(at))
  supervising = @assignments.filter(job => job.role == :supervisor and job.span().has(at))

  var members = List<Member>()
  for job in @assignments {
    weight = weights.for_role(job.role)
    is_here = job.place_id == stand or supplies.any(supply => supply.kitchen_id == job.place_id)
    is_supervisor = supervising.any(other => other.worker_id == job.worker_id)
    if job.span().has(at) and is_here and not is_supervisor and weight > 0 {
      add_once(edit members, Member { worker_id: job.worker_id, role: job.role, weight })
    }
  }

  members.sort_by(member => member.worker_id)
  members
}

// If they're a member already, they keep the role with more weight, or on a tie the first in Role.
fn add_once(edit members: List<Member>, new: Member) {
  at = members.find_where(member => member.worker_id == new.worker_id) else return members.push(new)
  if new.rank() > members[at].rank() { members[at] = new }
}

fn Member.rank(self) -> (Int, Int) { (@weight, -Int(@role)) }

// Returns just the records that bear on a stand's crew: the work at its counter, or in a kitchen
// while that supplies it, and any supervising that overlaps such work. A ledger works out the crew
// again at each change in its roster, so any other record would only slow it down.
pub fn Roster.for_stand(self, stand: PlaceId) -> Roster {
  claim if succeeds { result.is_narrowed_from(self, stand) }

  supplies = @supplies.filter(supply => supply.stand_id == stand)
  serving = @work_for(stand, supplies)
  Roster { assignments: serving + @supervising_during(serving), supplies, agreements: @agreements }
}

fn Roster.work_for(self, stand: PlaceId, supplies: [Supply]) -> List<Assignment> {
  claim if succeeds {
    every job in result { @assignments.has(job) }
  }

  claim if succeeds {
    every job in @assignments {
      if job.role != :supervisor and (job.place_id == stand or is_supplying(job, supplies)) {
        result.has(job)
      }
    }
  }

  kitchens = Set.of(supplies.map(supply => supply.kitchen_id))
  var found = List<Assignment>()
  for job in @assignments {
    if job.role == :supervisor or not (job.place_id == stand or kitchens.has(job.place_id)) {
      continue
    }

    give_way()
    if job.place_id == stand or is_supplying(job, supplies) { found.push(job) }
  }

  found
}

fn is_supplying(job: Assignment, supplies: [Supply]) -> Bool {
  supplies.any(supply => supply.kitchen_id == job.place_id and supply.span().overlaps(job.span()))
}

fn Roster.supervising_during(self, work: [Assignment]) -> List<Assignment> {
  claim if succeeds {
    every job in result { @assignments.has(job) }
  }

  claim if succeeds {
    every job in @assignments {
      if job.role == :supervisor and is_alongside(job, work) { result.has(job) }
    }
  }

  workers = Set.of(work.map(job => job.worker_id))
  var found = List<Assignment>()
  for job in @assignments {
    if job.role != :supervisor or not workers.has(job.worker_id) { continue }
    give_way()
    if is_alongside(job, work) { found.push(job) }
  }

  found
}

fn is_alongside(job: Assignment, others: [Assignment]) -> Bool {
  others.any(other => other.worker_id == job.worker_id and other.span().overlaps(job.span()))
}

// Returns each moment when anything on the roster starts or ends, in no order.
pub fn Roster.changes(self) -> List<Moment> {
  claim every from: Moment {
    every to: Moment {
      if from <= to and not @is_steady(from, to) {
        any at in result { from < at <= to }
      }
    }
  }

  var moments = @agreements.map(agreement => agreement.starts_at)
  spans = @assignments.map(job => job.span()) + @supplies.map(supply => supply.span())
  for done, span in spans {
    invariant every i in 0..done { has_ends_of(moments, spans[i]) }

    moments.push(span.starts_at)
    if span.ends_at is some(end) { moments.push(end) }
  }

  moments
}

// ## The terms of the claims

// These are the people who share a tip that's left at `stand` for an order made at that moment,
// each with the weight that was agreed for that moment.
pub spec fn Roster.is_crew(self, crew: [Member], stand: PlaceId, at: Moment) -> Bool {
  if not @has_agreement(at) { return crew.is_empty() }
  any agreement in @agreements {
    @is_in_force(agreement, at) and @is_crew_by(agreement.weights, crew, stand, at)
  }
}

pub spec fn Roster.has_agreement(self, at: Moment) -> Bool {
  any agreement in @agreements { agreement.starts_at <= at }
}

// Of two agreements that start together, the one that was recorded later replaces the other.
spec fn Roster.is_in_force(self, agreement: Agreement, at: Moment) -> Bool {
  agreement.starts_at <= at and not any other in @agreements {
    agreement.starts_at < other.starts_at <= at
      or (other.starts_at == agreement.starts_at and other.id > agreement.id)
  }
}

// All that `Roster.crew` claims of its result.
spec fn Roster.is_crew_by(
  self,
  weights: Weights,
  crew: [Member],
  stand: PlaceId,
  at: Moment,
) -> Bool {
  all_belong = every member in crew {
    not @supervises(member.worker_id, at)
      and crew.count(other => other.worker_id == member.worker_id) == 1
      and @is_earned(member, stand, at, weights)
  }

  all_belong and every job in @assignments {
    if @serves(job, stand, at)
        and not @supervises(job.worker_id, at)
        and weights.for_role(job.role) > 0 {
      any member in crew {
        member.worker_id == job.worker_id and member.weight >= weights.for_role(job.role)
      }
    }
  }
}

pub spec fn Roster.supervises(self, worker: AccountId, at: Moment) -> Bool {
  any job in @assignments {
    job.worker_id == worker and job.role == :supervisor and is_during(job.span(), at)
  }
}

// The job is at the stand's counter, or in a kitchen that supplies the stand at that moment.
pub spec fn Roster.serves(self, job: Assignment, stand: PlaceId, at: Moment) -> Bool {
  is_supplier = any supply in @supplies {
    supply.stand_id == stand and supply.kitchen_id == job.place_id and is_during(supply.span(), at)
  }

  is_during(job.span(), at) and (job.place_id == stand or is_supplier)
}

spec fn Roster.is_earned(
  self,
  member: Member,
  stand: PlaceId,
  at: Moment,
  weights: Weights,
) -> Bool {
  member.weight > 0 and member.weight == weights.for_role(member.role) and any job in @assignments {
    job.worker_id == member.worker_id and job.role == member.role and @serves(job, stand, at)
  }
}

// ## When a crew can be used again

// Whatever has started or is under way at one of the two moments is so at the other.
pub spec fn Roster.is_steady(self, from: Moment, to: Moment) -> Bool {
  every job in @assignments { is_during(job.span(), from) == is_during(job.span(), to) }
    and every supply in @supplies {
      is_during(supply.span(), from) == is_during(supply.span(), to)
    }
    and every each in @agreements { (each.starts_at <= from) == (each.starts_at <= to) }
}

pub proof fn crew_lasts(roster: Roster, crew: [Member], stand: PlaceId, from: Moment, to: Moment) {
  require roster.is_steady(from, to), roster.is_crew(crew, stand, from)
  claim roster.has_agreement(to) == roster.has_agreement(from)
  claim roster.is_crew(crew, stand, to)
}

// It differs from `whole` only in assignments that aren't under way at that moment.
pub spec fn Roster.is_trimmed_from(self, whole: Roster, at: Moment) -> Bool {
  @supplies == whole.supplies
    and @agreements == whole.agreements
    and every job in @assignments { whole.assignments.has(job) }
    and every job in whole.assignments {
      if is_during(job.span(), at) { @assignments.has(job) }
    }
}

pub proof fn trimming_keeps_crew(
  trimmed: Roster,
  whole: Roster,
  crew: [Member],
  stand: PlaceId,
  at: Moment,
) {
  require trimmed.is_trimmed_from(whole, at), trimmed.is_crew(crew, stand, at)
  claim whole.has_agreement(at) == trimmed.has_agreement(at)
  claim whole.is_crew(crew, stand, at)
}

// It lacks only records that have no bearing on the stand's crew.
pub spec fn Roster.is_narrowed_from(self, whole: Roster, stand: PlaceId) -> Bool {
  @agreements == whole.agreements
    and every supply in @supplies { whole.supplies.has(supply) }
    and every supply in whole.supplies {
      if supply.stand_id == stand { @supplies.has(supply) }
    }
    and every job in @assignments { whole.assignments.has(job) }
    and every job in whole.assignments {
      every at: Moment {
        if job.role != :supervisor and whole.serves(job, stand, at) {
          @assignments.has(job)
            and @supervises(job.worker_id, at) == whole.supervises(job.worker_id, at)
        }
      }
    }
}

pub proof fn narrowing_keeps_crew(
  own: Roster,
  whole: Roster,
  crew: [Member],
  stand: PlaceId,
  at: Moment,
) {
  require own.is_narrowed_from(whole, stand), own.is_crew(crew, stand, at)
  claim whole.has_agreement(at) == own.has_agreement(at)
  claim whole.is_crew(crew, stand, at)
}

spec fn has_ends_of(moments: [Moment], span: Span) -> Bool {
  moments.has(span.starts_at) and if span.ends_at is some(end) { moments.has(end) } else { true }
}
