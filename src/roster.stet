// Who shares a tip: those who are working at its stand, or in the kitchen that supplies it, and
// aren't supervising anywhere. `Roster.crew` is that rule. The two other parts of this module only
// save a ledger work, and each proves that it changes no crew.
part narrowing, timeline

import ./ids { AccountId, PlaceId }
import ./pace { give_way }
import ./records { Agreement, Assignment, Role, Supply, Weights }
import ./span { Span, is_during }
import ./split { Weight }

pub data Roster {
  assignments: List<Assignment>,
  supplies: List<Supply>,
  agreements: List<Agreement>,
}

// Someone who shares a tip, and the role that they share it in.
pub data Member { worker_id: AccountId, role: Role, weight: Weight }

// Returns the people who share a tip that's left at `stand` for an order made at that moment. They
// are in order of id, so the order of the roster has no effect on who gets an odd cent.
pub fn Roster.crew(self, stand: PlaceId, at: Moment, weights: Weights) -> List<Member> {
  // Nobody shares while acting as a supervisor, here or anywhere else.
  claim every member in result { not @supervises(member.worker_id, at) }

  // Nobody has two shares.
  claim every member in result {
    result.count(other => other.worker_id == member.worker_id) == 1
  }

  // Each member serves the stand in their role, and has the weight that was agreed for it.
  claim every member in result { @is_earned(member, stand, at, weights) }

  // Nobody is left out, and someone who serves in two roles has the larger weight.
  claim every job in @assignments {
    if @serves(job, stand, at)
        and not @supervises(job.worker_id, at)
        and weights.for_role(job.role) > 0 {
      any member in result {
        member.worker_id == job.worker_id and member.weight >= weights.for_role(job.role)
      }
    }
  }

  supplies = @supplies.filter(supply => supply.stand_id == stand and supply.span().has(at))
  supervising = @assignments.filter(job => job.role == :supervisor and job.span().has(at))

  var members = List<Member>()
  for job in @assignments {
    weight = weights.for_role(job.role)
    is_here = job.place_id == stand or supplies.any(supply => supply.kitchen_id == job.place_id)
    is_supervisor = supervising.any(other => other.worker_id == job.worker_id)
    if job.span().has(at) and is_here and not is_supervisor and weight > 0 {
      add_once(edit members, Member { worker_id: job.worker_id, role: job.role, weight })
    }
  }

  members.sort_by(member => member.worker_id)
  members
}

// If they're a member already, they keep the role with more weight, or on a tie the first in Role.
fn add_once(edit members: List<Member>, new: Member) {
  at = members.find_where(member => member.worker_id == new.worker_id) else return members.push(new)
  if new.rank() > members[at].rank() { members[at] = new }
}

fn Member.rank(self) -> (Int, Int) { (@weight, -Int(@role)) }

// Returns none if no agreement has started by then.
pub fn Roster.weights_at(self, at: Moment) -> Weights? {
  claim (result is not none) == @has_agreement(at)
  claim if result is some(weights) {
    any agreement in @agreements { @is_in_force(agreement, at) and agreement.weights == weights }
  }

  started = @agreements.filter(agreement => agreement.starts_at <= at)
  started.max_by(agreement => (agreement.starts_at, agreement.id))?.weights
}

// ## The terms of the claims

// These are the people who share a tip that's left at `stand` for an order made at that moment,
// each with the weight that was agreed for that moment.
pub spec fn Roster.is_crew(self, crew: [Member], stand: PlaceId, at: Moment) -> Bool {
  if not @has_agreement(at) { return crew.is_empty() }
  any agreement in @agreements {
    @is_in_force(agreement, at) and @is_crew_by(agreement.weights, crew, stand, at)
  }
}

pub spec fn Roster.has_agreement(self, at: Moment) -> Bool {
  any agreement in @agreements { agreement.starts_at <= at }
}

// Of two agreements that start together, the one that was recorded later replaces the other.
spec fn Roster.is_in_force(self, agreement: Agreement, at: Moment) -> Bool {
  agreement.starts_at <= at and not any other in @agreements {
    agreement.starts_at < other.starts_at <= at
      or (other.starts_at == agreement.starts_at and other.id > agreement.id)
  }
}

// All that `Roster.crew` claims of its result.
spec fn Roster.is_crew_by(
  self,
  weights: Weights,
  crew: [Member],
  stand: PlaceId,
  at: Moment,
) -> Bool {
  all_belong = every member in crew {
    not @supervises(member.worker_id, at)
      and crew.count(other => other.worker_id == member.worker_id) == 1
      and @is_earned(member, stand, at, weights)
  }

  all_belong and every job in @assignments {
    if @serves(job, stand, at)
        and not @supervises(job.worker_id, at)
        and weights.for_role(job.role) > 0 {
      any member in crew {
        member.worker_id == job.worker_id and member.weight >= weights.for_role(job.role)
      }
    }
  }
}

pub spec fn Roster.supervises(self, worker: AccountId, at: Moment) -> Bool {
  any job in @assignments {
    job.worker_id == worker and job.role == :supervisor and is_during(job.span(), at)
  }
}

// The job is at the stand's counter, or in a kitchen that supplies the stand at that moment.
pub spec fn Roster.serves(self, job: Assignment, stand: PlaceId, at: Moment) -> Bool {
  is_supplier = any supply in @supplies {
    supply.stand_id == stand and supply.kitchen_id == job.place_id and is_during(supply.span(), at)
  }

  is_during(job.span(), at) and (job.place_id == stand or is_supplier)
}

spec fn Roster.is_earned(
  self,
  member: Member,
  stand: PlaceId,
  at: Moment,
  weights: Weights,
) -> Bool {
  member.weight > 0 and member.weight == weights.for_role(member.role) and any job in @assignments {
    job.worker_id == member.worker_id and job.role == member.role and @serves(job, stand, at)
  }
}
