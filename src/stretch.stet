// A stretch is a time in which the same people share a stand's tips, by the same weights.
import json { Json }
import sql { Row }
import ./roster { Member, PlaceId, Roster }
import ./span { Span }
import ./split { TipCents }

pub data Tip { id: Int, ordered_at: Moment, cents: TipCents }
pub Tip is Row

// Why tips went to the unassigned pool.
pub type PoolReason = no_agreement | nobody_eligible
pub PoolReason is Json

pub type Stretch {
  pub span: Span,
  pub readonly crew: List<Member>,
  pub readonly pool_reason: PoolReason?,
  pub readonly tip_count: Int = 0,
  pub readonly tipped_cents: Int = 0,
  pub readonly pooled_cents: Int = 0,
  pub readonly shares: List<Int>,  // The cents of each member of the crew, in the same order.
}
  // Every tipped cent goes to a worker or to the pool.
  claim @shares.size == @crew.size and @shares.sum() + @pooled_cents == @tipped_cents
  claim every share in @shares { share >= 0 }

  // Nothing is pooled while there's someone to share it, and whatever is pooled has a reason.
  claim @crew.is_empty() or @pooled_cents == 0
  claim @crew.is_empty() == (@pool_reason is not none)

// Returns a stretch with no tips yet, and with the crew that the roster has at its start.
pub fn Stretch.new(roster: Roster, stand: PlaceId, span: Span) -> Stretch {
  claim result.span == span and result.follows(roster, stand, span.starts_at)
  claim result.tipped_cents == 0 and result.pooled_cents == 0
  claim every share in result.shares { share == 0 }

  weights = roster.weights_at(span.starts_at)
    else return Stretch { span, crew: [], pool_reason: :no_agreement, shares: [] }

  crew = roster.crew(stand, span.starts_at, weights)
  pool_reason: PoolReason? = if crew.is_empty() { :nobody_eligible } else { none }
  Stretch { span, pool_reason, shares: List.filled(crew.size, 0), crew }
}

pub fn Stretch.add(edit self, tip: Tip) {
  require @span.has(tip.ordered_at)
  claim @tipped_cents == old @tipped_cents + tip.cents

  @tip_count += 1
  @tipped_cents += tip.cents
  if @crew.is_empty() {
    @pooled_cents += tip.cents
    return
  }

  parts = split.by_weight(tip.cents, @crew.map(member => member.weight), seed: u64(tip.id))
  for at, part in parts { @shares[at] += part }
}

// ## The terms of the claims

// It has the crew that the roster calls for at that moment, or the true reason why there's none.
pub spec fn Stretch.follows(self, roster: Roster, stand: PlaceId, at: Moment) -> Bool {
  roster.is_crew(@crew, stand, at) and (@pool_reason != :no_agreement) == roster.has_agreement(at)
}
