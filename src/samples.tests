// A small stadium, for the tests that need no server. Times are in minutes.
import ./roster { AccountId, Agreement, Assignment, PlaceId, Role, Supply, Weights }
import ./span { Span }

pub const ann = AccountId(1)
pub const bo = AccountId(2)
pub const cy = AccountId(3)

pub const north = PlaceId(1)
pub const south = PlaceId(2)
pub const grill = PlaceId(3)
pub const fryer = PlaceId(4)

pub const usual_weights = Weights { cashier: 3, runner: 1, cook: 2, prep: 0 }

pub fn minute(n: Int) -> Moment { Moment.from_seconds(n * 60) }

pub fn minutes(from: Int, to: Int?) -> Span {
  Span { starts_at: minute(from), ends_at: to.map(n => minute(n)) }
}

pub fn works(
  worker_id: AccountId,
  place_id: PlaceId,
  role: Role,
  from: Int,
  to: Int?,
) -> Assignment {
  Assignment { id: 0, worker_id, place_id, role, span: minutes(from, to) }
}

pub fn supplied(stand_id: PlaceId, kitchen_id: PlaceId, from: Int, to: Int?) -> Supply {
  Supply { id: 0, stand_id, kitchen_id, span: minutes(from, to) }
}

pub fn agreed(id: Int, from: Int, weights: Weights = usual_weights) -> Agreement {
  Agreement { id, starts_at: minute(from), weights }
}
