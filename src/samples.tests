// A small stadium, for tests. Times are in minutes after the kickoff.
import time { Date }
import ./ids { AccountId, PlaceId }
import ./records { Agreement, Assignment, Role, Supply, Weights }
import ./settlement { Line }
import ./span { Span }

pub const ann = AccountId(1)
pub const bo = AccountId(2)
pub const cy = AccountId(3)

pub const north = PlaceId(1)
pub const south = PlaceId(2)
pub const grill = PlaceId(3)
pub const fryer = PlaceId(4)

pub const usual_weights = Weights { cashier: 3, runner: 1, cook: 2, prep: 0 }

pub fn utc(year: Int, month: Int, day: Int, hour: Int = 0) -> Moment {
  date = Date.of(year, month, day) else panic("there's no such date")
  date.start_of_day() + 1h * hour
}

// This is the day before a scene begins.
const kickoff = utc(2027, 2, 28, hour: 15)

// The last time that the API accepts.
pub const end_of_9999 = utc(9999, 12, 31, hour: 24) - 1us

pub fn minute(n: Int) -> Moment { kickoff + 1m * n }

pub fn to_minute(at: Moment) -> Int { (at - kickoff).seconds() / 60 }

// Most tests give a time in minutes, but one that needs a microsecond or the clock gives a Moment.
pub trait When { moment(self) -> Moment }

pub Int is When {
  fn moment(self) -> Moment { minute(self) }
}

pub Moment is When {
  fn moment(self) -> Moment { self }
}

pub fn minutes(from: Int, to: Int?) -> Span {
  Span { starts_at: minute(from), ends_at: to.map(minute) }
}

// A time in December 2026, in the minutes that the other helpers take.
pub fn december(day: Int, hour: Int = 0) -> Int { to_minute(utc(2026, 12, day, hour)) }

expect "{minute(december(5, 14))}".starts_with("2026-12-05T14:00:00")

// This is months ahead of a scene's clock.
pub const next_december = to_minute(utc(2027, 12, 1))

// These two take the hours of 5 December 2026.
pub fn hour(n: Int) -> Int { december(5, n) }

pub fn hours(from: Int, to: Int?) -> Span { minutes(hour(from), to.map(hour)) }

// Every span that starts before minute `last`, and ends by then or never. Some are canceled.
pub fn all_spans(last: Int) -> List<(Int, Int?)> {
  var spans = List<(Int, Int?)>()
  for from in 0..last {
    for to in from..=last { spans.push((from, to)) }
    spans.push((from, none))
  }

  spans
}

pub fn works(
  worker_id: AccountId,
  place_id: PlaceId,
  role: Role,
  from: Int,
  to: Int?,
) -> Assignment {
  Assignment { id: 0, worker_id, place_id, role, starts_at: minute(from), ends_at: to.map(minute) }
}

pub fn supplied(stand_id: PlaceId, kitchen_id: PlaceId, from: Int, to: Int?) -> Supply {
  Supply { id: 0, stand_id, kitchen_id, starts_at: minute(from), ends_at: to.map(minute) }
}

pub fn agreed(id: Int, from: Int, weights: Weights = usual_weights) -> Agreement {
  Agreement { id, starts_at: minute(from), weights }
}

// The cents in a line of a pay run.
pub data Amounts {
  new: Int = 0,
  adjustment: Int = 0,
  overpaid_before: Int = 0,
  pay: Int = 0,
  overpaid_after: Int = 0,
}

pub fn amounts(line: Line) -> Amounts {
  Amounts {
    new: line.new_cents,
    adjustment: line.adjustment_cents,
    overpaid_before: line.overpaid_before_cents,
    pay: line.pay_cents,
    overpaid_after: line.overpaid_after_cents,
  }
}
