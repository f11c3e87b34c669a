// A stretch is a time in which the same people share a stand's tips, by the same weights.
import json { Json }
import sql { Row }
import ./ids { AccountId, PlaceId }
import ./roster { Member, Roster }
import ./span { Span }
import ./split { TipCents, is_rounded }

pub data Tip { id: Int, ordered_at: Moment, cents: TipCents }
pub Tip is Row

// Why tips went to the unassigned pool.
pub type PoolReason = no_agreement | nobody_eligible
pub PoolReason is Json

pub type Stretch {
  pub span: Span,
  pub readonly crew: List<Member>,
  pub readonly pool_reason: PoolReason?,
  pub readonly tip_count: Int = 0,
  pub readonly tipped_cents: Int = 0,
  pub readonly pooled_cents: Int = 0,
  pub readonly shares: List<Int>,  // The cents of each member of the crew, in the same order.
}
  // Every tipped cent goes to a worker or to the pool.
  claim @shares.size == @crew.size and @shares.sum() + @pooled_cents == @tipped_cents
  claim every share in @shares { share >= 0 }

  // Nobody has two shares.
  claim every member in @crew {
    @crew.count(other => other.worker_id == member.worker_id) == 1
  }

  // Nothing is pooled while there's someone to share it, and whatever is pooled has a reason.
  claim @crew.is_empty() or @pooled_cents == 0
  claim @crew.is_empty() == (@pool_reason is not none)

// Returns a stretch with no tips yet, and with the crew that the roster has at its start.
pub fn Stretch.new(roster: Roster, stand: PlaceId, span: Span) -> Stretch {
  claim result.span == span and result.follows(roster, stand, span.starts_at)
  claim result.is_blank()

  weights = roster.weights_at(span.starts_at)
    else return Stretch { span, crew: [], pool_reason: :no_agreement, shares: [] }

  crew = roster.crew(stand, span.starts_at, weights)
  pool_reason: PoolReason? = if crew.is_empty() { :nobody_eligible } else { none }
  Stretch { span, pool_reason, shares: List.filled(crew.size, 0), crew }
}

pub fn Stretch.add(edit self, tip: Tip) {
  require @span.has(tip.ordered_at)
  claim @span == old @span and @crew == old @crew and @pool_reason == old @pool_reason
  claim @tipped_cents == old @tipped_cents + tip.cents
  claim @pooled_cents == old @pooled_cents + pooled_part(tip, @crew)
  claim every worker: AccountId {
    is_share(@earned_by(worker) - (old self).earned_by(worker), worker, tip, @crew)
  }

  @tip_count += 1
  @tipped_cents += tip.cents
  if @crew.is_empty() {
    @pooled_cents += tip.cents
    return
  }

  parts = split.by_weight(tip.cents, @crew.map(member => member.weight), seed: u64(tip.id))
  for at, part in parts { @shares[at] += part }
  prove every i in 0..@crew.size { @shares[i] == (old @shares)[i] + parts[i] }
}

// ## The terms of the claims

// It has the crew that the roster calls for at that moment, or the true reason why there's none.
pub spec fn Stretch.follows(self, roster: Roster, stand: PlaceId, at: Moment) -> Bool {
  roster.is_crew(@crew, stand, at) and (@pool_reason != :no_agreement) == roster.has_agreement(at)
}

pub spec fn Stretch.is_blank(self) -> Bool {
  @tipped_cents == 0 and @pooled_cents == 0 and every share in @shares { share == 0 }
}

pub spec fn Stretch.earned_by(self, worker: AccountId) -> Int {
  at = @crew.find_where(member => member.worker_id == worker) else return 0
  @shares.get(at) else 0
}

// A member of the crew gets their part of a tip by weight, to within a cent. Others get nothing.
pub spec fn is_share(cents: Int, worker: AccountId, tip: Tip, crew: [Member]) -> Bool {
  at = crew.find_where(member => member.worker_id == worker) else return cents == 0
  cents >= 0
    and is_rounded(cents, tip.cents * crew[at].weight, crew.map(member => member.weight).sum())
}

pub spec fn pooled_part(tip: Tip, crew: [Member]) -> Int {
  if crew.is_empty() { tip.cents } else { 0 }
}
