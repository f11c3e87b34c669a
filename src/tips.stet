// Registers submit tips. Saving one adds a single row and doesn't read the roster, so in a rush
// tips wait neither for each other nor for a supervisor. Shares are worked out when they're read.
import error
import json { Json }
import sql { Row }
import server/db { Tx }
import server/http { Created }
import server/row
import server/verbs { Verbs }
import ./access { Identity, Register }
import ./api { Name, Time }
import ./ids { PlaceId }
import ./split { TipCents }

pub fn add_routes(edit router: http.Router<Identity>) {
  // A tip's order_id already makes it safe to send again, and that never expires.
  router.change("POST /tips", submit, key: :ignored)
}

// How far ahead of the server's clock a register's may be.
const max_clock_error = 5m

data NewTip is Json { order_id: Name, ordered_at: Time, cents: TipCents }
data Receipt is Json, Row { id: Int, stand_id: PlaceId, ordered_at: Moment, cents: TipCents }

fn submit(register: Register, edit tx: Tx, new: NewTip) -> Created<Receipt> {
  if new.ordered_at > Clock.now() + max_clock_error {
    fail error.bad_request("the order's time is in the future", code: "future_order")
  }

  tips = access.tips_of(register)
  added = tx.execute_one<Receipt>("""
    insert into {tips} (register_id, order_id, stand_id, ordered_at, cents)
    values ({register.id}, {new.order_id}, {register.stand_id}, {new.ordered_at}, {new.cents})
    on conflict (register_id, order_id) do nothing returning *
    """)

  if added is some(receipt) { return Created(receipt) }

  earlier = row.required(tx.one<Receipt>("select * from {tips} where order_id = {new.order_id}"))
  if earlier.cents != new.cents or earlier.ordered_at != new.ordered_at {
    fail error.conflict("that order already has a different tip", code: "order_reused")
  }

  Created(earlier)
}
