// Conditions that let Postgres find one place's records by time, without reading its other matches.
//
// An index of spans can't also hold a plain id without an extension, so the indexes in
// database.stet hold a place as a range of one id. A query has to compare places in that same form.
// A plain `place_id = …` would give the same rows, but more slowly with each season.
import sql
import ./access
import ./ids { PlaceId }

// Compares two columns. Keep the result in a constant, since a statement takes no other Sql.
pub fn same_place(indexed: Sql, other: Sql) -> Sql { "{as_range(indexed)} = {as_range(other)}" }

fn as_range(column: Sql) -> Sql { "int8range({column}, {column}, '[]')" }

const assigned_place = as_range("place_id")

pub fn is_at(place: PlaceId) -> sql.Where<access.Assignments> {
  "{assigned_place} = int8range({place}, {place}, '[]')"
}
