// Where the whole stadium's tips went: to each worker, or to the unassigned pool.
import json { Json }
import server/db { Tx }
import server/http
import server/verbs { Verbs }
import ./access { Identity, Manager, Worker }
import ./api { Period }
import ./books
import ./ids { AccountId, PlaceId }
import ./ledger { Ledger }
import ./parts { Sizes }
import ./reports
import ./span { Span }
import ./stretch { PoolReason, Stretch }
import ./totals { Totals }

pub fn add_routes(edit router: http.Router<Identity>) {
  router.read("GET /payouts", show_payouts)
  router.read("GET /pool", show_pool)
}

data Payouts is Json { tipped_cents: Int, pooled_cents: Int, workers: List<Payout> }
data Payout { worker_id: AccountId, earned_cents: Int }

fn show_payouts(_: Manager, period: Period) -> Payouts {
  span = period.span()
  reports.run(:managers, tx => Payouts(parts.all_shares(edit tx, span)))
}

fn Payouts.new(sums: Totals) -> Payouts {
  claim result.tipped_cents == sums.tipped_cents and result.pooled_cents == sums.pooled_cents
  claim result.workers.sum(row => row.earned_cents) + result.pooled_cents == result.tipped_cents

  // Everyone who has earned anything has one row, with their own total.
  claim every row in result.workers { row.earned_cents == sums.earned_by(row.worker_id) }
  claim every worker, _ in sums.earned { result.workers.count(row => row.worker_id == worker) == 1 }

  workers = sums.earned.map((worker_id, earned_cents) => Payout { worker_id, earned_cents })
  Payouts {
    tipped_cents: sums.tipped_cents,
    pooled_cents: sums.pooled_cents,
    workers: workers.sorted_by(payout => payout.worker_id),
  }
}

data Pool is Json { pooled_cents: Int, stretches: List<PoolLine> }

data PoolLine {
  starts_at: Moment,
  ends_at: Moment?,
  stand_id: PlaceId,
  reason: PoolReason,
  tip_count: Int,
  pooled_cents: Int,
}

PoolLine is Json { writes_null = true }

fn show_pool(_: Worker, period: Period) -> Pool {
  span = period.span()
  reports.run(:pool, tx => pool(edit tx, span))
}

// Only tests pass `sizes`.
fn pool(edit tx: Tx, period: Span, sizes: Sizes = Sizes {}) -> Pool {
  var by_stand = Map<PlaceId, List<PoolLine>>()
  stands = books.stands(edit tx)
  parts.each_part(edit tx, stands, period, sizes, (same, part) => {
    add_lines(edit by_stand.get_or_insert(part.stand, []), part.ledger(edit same))
  })

  var lines = by_stand.values().flat_map(own => with_cents(own))
  lines.sort_by(line => (line.starts_at, line.stand_id))
  Pool { pooled_cents: lines.sum(line => line.pooled_cents), stretches: lines }
}

fn with_cents(lines: [PoolLine]) -> List<PoolLine> {
  claim result.sum(line => line.pooled_cents) == lines.sum(line => line.pooled_cents)

  lines.filter(line => line.pooled_cents != 0)
}

// Adds a line for each stretch that has no crew, even if it had no tips. It may have begun in the
// stand's last ledger, or go on in the next.
fn add_lines(edit lines: List<PoolLine>, ledger: Ledger) {
  // No pooled cent is hidden.
  claim lines.sum(line => line.pooled_cents)
    == (old lines).sum(line => line.pooled_cents) + ledger.pooled_cents()

  for stretch in ledger.stretches {
    if pool_line(ledger.stand, stretch) is some(line) { continue_with(edit lines, line) }
  }
}

fn pool_line(stand_id: PlaceId, stretch: Stretch) -> PoolLine? {
  claim (result?.pooled_cents else 0) == stretch.pooled_cents

  PoolLine {
    starts_at: stretch.span.starts_at,
    ends_at: stretch.span.ends_at,
    stand_id,
    reason: try stretch.pool_reason,
    tip_count: stretch.tip_count,
    pooled_cents: stretch.pooled_cents,
  }
}

fn continue_with(edit lines: List<PoolLine>, next: PoolLine) {
  if edit lines.last() is some(last)
      and last.ends_at == next.starts_at
      and last.reason == next.reason {
    last.ends_at = next.ends_at
    last.tip_count += next.tip_count
    last.pooled_cents += next.pooled_cents
  } else {
    lines.push(next)
  }
}
