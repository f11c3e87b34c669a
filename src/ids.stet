// The ids that most records refer to. Each has its own type, so that they can't be swapped.
import json { Json }
import sql { Row }

// A person or a register.
pub type AccountId = distinct Int
pub AccountId is Json
pub AccountId is Row

// A stand or a kitchen.
pub type PlaceId = distinct Int
pub PlaceId is Json
pub PlaceId is Row
