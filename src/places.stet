// The stadium's stands and kitchens.
import error
import json { Json }
import sql { Row }
import server/db { Page, Tx }
import server/http { Created }
import server/verbs { Verbs }
import ./access { Identity, Worker, WritingManager }
import ./api { Added, Name, Paging }
import ./ids { PlaceId }

pub fn add_routes(edit router: http.Router<Identity>) {
  router.read("GET /places", list_places)
  router.change("POST /places", add_place)
}

pub type Kind = stand | kitchen
pub Kind is Json
pub Kind is Row

data Place is Json, Row { id: PlaceId, name: Text, kind: Kind }

fn list_places(_: Worker, paging: Paging) -> Page<Place> {
  db.page<Place>(access.places(), "id", paging.page())
}

data NewPlace is Json { name: Name, kind: Kind }

fn add_place(manager: WritingManager, edit tx: Tx, new: NewPlace) -> Created<Added> {
  added = tx.execute_one<Added>("""
    insert into {access.places_to_manage(manager)} (name, kind) values ({new.name}, {new.kind})
    on conflict (name) do nothing returning *
    """)

  Created(added else fail error.conflict("another place has that name", code: "name_taken"))
}

pub fn kind_of(edit tx: Tx, id: PlaceId) -> Kind? { tx.find<Place>(access.places(), id)?.kind }

pub fn check_exists(edit tx: Tx, id: PlaceId) {
  if kind_of(edit tx, id) is none {
    fail error.bad_request("no place has that id", code: "no_such_place")
  }
}

pub fn check_stand(edit tx: Tx, id: PlaceId) {
  if kind_of(edit tx, id) != :stand {
    fail error.bad_request("no stand has that id", code: "no_such_stand")
  }
}

pub fn check_kitchen(edit tx: Tx, id: PlaceId) {
  if kind_of(edit tx, id) != :kitchen {
    fail error.bad_request("no kitchen has that id", code: "no_such_kitchen")
  }
}
