// Adds up what each worker and the pool have, over any number of stands.
import ./ids { AccountId }
import ./ledger { Ledger }
import ./stretch { Stretch }

pub type Totals {
  pub readonly tipped_cents: Int = 0,
  pub readonly pooled_cents: Int = 0,
  pub readonly earned: Map<AccountId, Int> = Map(),
}
  // Every tipped cent goes to a worker or to the pool.
  claim @earned.values().sum() + @pooled_cents == @tipped_cents

pub fn Totals.new() -> Totals { Totals {} }

pub fn Totals.earned_by(self, worker: AccountId) -> Int { @earned.get(worker) else 0 }

pub fn Totals.add(edit self, ledger: Ledger) {
  claim @tipped_cents == old @tipped_cents + ledger.stretches.sum(each => each.tipped_cents)
  claim @pooled_cents == old @pooled_cents + ledger.pooled_cents()

  // Each worker is credited with their own cents, and nobody else's.
  claim every worker: AccountId {
    @earned_by(worker) == (old self).earned_by(worker) + ledger.earned_by(worker)
  }

  for stretch in ledger.stretches { @add_stretch(stretch) }
}

fn Totals.add_stretch(edit self, stretch: Stretch) {
  claim @tipped_cents == old @tipped_cents + stretch.tipped_cents
  claim @pooled_cents == old @pooled_cents + stretch.pooled_cents
  claim every worker: AccountId {
    @earned_by(worker) == (old self).earned_by(worker) + stretch.earned_by(worker)
  }

  for at, member in stretch.crew {
    invariant @earned.values().sum() == (old @earned).values().sum() + stretch.shares[..at].sum()
    invariant every worker: AccountId {
      is_done = any i in 0..at { stretch.crew[i].worker_id == worker }
      (@earned.get(worker) else 0)
        == (old self).earned_by(worker) + if is_done { stretch.earned_by(worker) } else { 0 }
    }

    @earned.get_or_insert(member.worker_id, 0) += stretch.shares[at]
  }

  @tipped_cents += stretch.tipped_cents
  @pooled_cents += stretch.pooled_cents
}
