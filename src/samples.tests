// A small stadium, for tests. Times are in minutes after the kickoff.
import ./roster { AccountId, Agreement, Assignment, PlaceId, Role, Supply, Weights }
import ./settlement { Line }
import ./span { Span }

pub const ann = AccountId(1)
pub const bo = AccountId(2)
pub const cy = AccountId(3)

pub const north = PlaceId(1)
pub const south = PlaceId(2)
pub const grill = PlaceId(3)
pub const fryer = PlaceId(4)

pub const usual_weights = Weights { cashier: 3, runner: 1, cook: 2, prep: 0 }

// 15:00 UTC on 2027-02-28, which is the day before a scene begins.
const kickoff = Moment.from_seconds(1_803_826_800)

pub fn minute(n: Int) -> Moment { kickoff + 1m * n }

pub fn minutes(from: Int, to: Int?) -> Span {
  Span { starts_at: minute(from), ends_at: to.map(minute) }
}

// Every span that starts before minute `last`, and ends by then or never. Some are canceled.
pub fn all_spans(last: Int) -> List<(Int, Int?)> {
  var spans = List<(Int, Int?)>()
  for from in 0..last {
    for to in from..=last { spans.push((from, to)) }
    spans.push((from, none))
  }

  spans
}

pub fn works(
  worker_id: AccountId,
  place_id: PlaceId,
  role: Role,
  from: Int,
  to: Int?,
) -> Assignment {
  Assignment { id: 0, worker_id, place_id, role, starts_at: minute(from), ends_at: to.map(minute) }
}

pub fn supplied(stand_id: PlaceId, kitchen_id: PlaceId, from: Int, to: Int?) -> Supply {
  Supply { id: 0, stand_id, kitchen_id, starts_at: minute(from), ends_at: to.map(minute) }
}

pub fn agreed(id: Int, from: Int, weights: Weights = usual_weights) -> Agreement {
  Agreement { id, starts_at: minute(from), weights }
}

// New, adjustment, overpaid before, pay and overpaid after.
pub type Amounts = (Int, Int, Int, Int, Int)

pub fn amounts(line: Line) -> Amounts {
  (
    line.new_cents,
    line.adjustment_cents,
    line.overpaid_before_cents,
    line.pay_cents,
    line.overpaid_after_cents,
  )
}
