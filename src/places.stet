// The stadium's stands and kitchens.
import error
import json { Json }
import sql { Row }
import server/db { Page, Tx }
import server/http { Created }
import server/verbs { Verbs }
import ./access { Manager, Worker }
import ./api { Added, Name, Paging }
import ./roster { PlaceId }

pub fn add_routes(edit router: http.Router<Text>) {
  router.read("GET /places", list_places)
  router.change("POST /places", add_place)
}

pub type Kind = stand | kitchen
pub Kind is Json
pub Kind is Row

data Place is Json, Row { id: PlaceId, name: Text, kind: Kind }

fn list_places(_: Worker, paging: Paging) -> Page<Place> {
  db.page<Place>(access.places(), "id", paging.page())
}

data NewPlace is Json { name: Name, kind: Kind }

fn add_place(manager: Manager, edit tx: Tx, new: NewPlace) -> Created<Added> {
  added = tx.execute_one<Added>("""
    insert into {access.places_to_manage(manager)} (name, kind) values ({new.name}, {new.kind})
    on conflict (name) do nothing returning *
    """)

  Created(added else fail error.conflict("another place has that name", code: "name_taken"))
}
