// Where the whole stadium's tips went: to each worker, or to the unassigned pool.
import json { Json }
import server/http
import server/verbs { Verbs }
import ./access { Identity, Manager, Worker }
import ./api { Period }
import ./books
import ./ledger { Ledger }
import ./roster { AccountId, PlaceId }
import ./stretch { PoolReason, Stretch }
import ./totals { Totals }

pub fn add_routes(edit router: http.Router<Identity>) {
  router.read("GET /payouts", show_payouts)
  router.read("GET /pool", show_pool)
}

data Payouts is Json { tipped_cents: Int, pooled_cents: Int, workers: List<Payout> }
data Payout { worker_id: AccountId, earned_cents: Int }

fn show_payouts(_: Manager, period: Period) -> Payouts {
  span = period.span()
  books.run_report(:managers, tx => Payouts(books.all_shares(edit tx, span)))
}

fn Payouts.new(sums: Totals) -> Payouts {
  claim result.tipped_cents == sums.tipped_cents and result.pooled_cents == sums.pooled_cents
  claim result.workers.sum(row => row.earned_cents) + result.pooled_cents == result.tipped_cents

  // Everyone who has earned anything has one row, with their own total.
  claim every row in result.workers { row.earned_cents == sums.earned_by(row.worker_id) }
  claim every worker, _ in sums.earned { result.workers.count(row => row.worker_id == worker) == 1 }

  workers = sums.earned.map((worker_id, earned_cents) => Payout { worker_id, earned_cents })
  Payouts {
    tipped_cents: sums.tipped_cents,
    pooled_cents: sums.pooled_cents,
    workers: workers.sorted_by(payout => payout.worker_id),
  }
}

data Pool is Json { pooled_cents: Int, stretches: List<PoolLine> }

data PoolLine {
  starts_at: Moment,
  ends_at: Moment?,
  stand_id: PlaceId,
  reason: PoolReason,
  tip_count: Int,
  pooled_cents: Int,
}

PoolLine is Json { writes_null = true }

fn show_pool(_: Worker, period: Period) -> Pool {
  span = period.span()
  books.run_report(:pool, tx => {
    var lines = List<PoolLine>()
    for stand in books.stands(edit tx) {
      lines.append(pool_lines(books.ledger(edit tx, stand, span)))
    }

    lines.sort_by(line => (line.starts_at, line.stand_id))
    Pool { pooled_cents: lines.sum(line => line.pooled_cents), stretches: lines }
  })
}

fn pool_lines(ledger: Ledger) -> List<PoolLine> {
  claim result.sum(line => line.pooled_cents) == ledger.pooled_cents()

  ledger.stretches.filter_map(stretch => pool_line(ledger.stand, stretch))
}

fn pool_line(stand_id: PlaceId, stretch: Stretch) -> PoolLine? {
  // No pooled cent is hidden.
  claim (result?.pooled_cents else 0) == stretch.pooled_cents

  if stretch.pooled_cents == 0 { return none }
  PoolLine {
    starts_at: stretch.span.starts_at,
    ends_at: stretch.span.ends_at,
    stand_id,
    reason: try stretch.pool_reason,
    tip_count: stretch.tip_count,
    pooled_cents: stretch.pooled_cents,
  }
}
