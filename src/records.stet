// The records that a roster is made of: who works where, which kitchen supplies each stand, and the
// weights that were agreed.
import json { Json }
import sql { Row }
import ./ids { AccountId, PlaceId }
import ./span { Span }
import ./split { Weight }

pub type Role = cashier | runner | cook | prep | supervisor
pub Role is Json
pub Role is Row

// There's no field for supervisors, so no agreement can give them a share.
pub data Weights { cashier: Weight, runner: Weight, cook: Weight, prep: Weight }
pub Weights is Json
pub Weights is Row

pub fn Weights.for_role(self, role: Role) -> Weight {
  match role {
    :cashier => @cashier
    :runner => @runner
    :cook => @cook
    :prep => @prep
    :supervisor => 0
  }
}

pub data Assignment {
  id: Int,
  worker_id: AccountId,
  place_id: PlaceId,
  role: Role,
  starts_at: Moment,
  ends_at: Moment?,
}

pub Assignment is Json { writes_null = true }
pub Assignment is Row

pub fn Assignment.span(self) -> Span { Span { starts_at: @starts_at, ends_at: @ends_at } }

pub fn Assignment.with_span(self, span: Span) -> Assignment {
  Assignment { ..self, starts_at: span.starts_at, ends_at: span.ends_at }
}

pub data Supply {
  id: Int,
  stand_id: PlaceId,
  kitchen_id: PlaceId,
  starts_at: Moment,
  ends_at: Moment?,
}

pub Supply is Json { writes_null = true }
pub Supply is Row

pub fn Supply.span(self) -> Span { Span { starts_at: @starts_at, ends_at: @ends_at } }

// An agreement lasts until the next one starts.
pub data Agreement { id: Int, starts_at: Moment, weights: Weights }
pub Agreement is Row
