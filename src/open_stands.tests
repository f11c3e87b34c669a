// The match that most tests of moves and clock-outs start from, and the helpers that they share.
import json
import server/scenarios { Reply, TestClient }
import ./ids { PlaceId }
import ./records { Assignment }
import ./samples { december, grill, hour, north, south }
import ./scene { Person, assign, hire, with_stadium }
import ./span { Span }

// The ids of the first four assignments.
pub const anns_job = 1
pub const bos_job = 2
pub const cys_job = 3
pub const dis_job = 4

// From 14:00, with no end, Ann and Bo are cashiers at North, Cy cooks for it in the Grill, and Di
// is a cashier at South. North takes 800 cents at 15:00 and at 18:30. `check` is given Sue, a
// supervisor.
pub fn with_open_stands(check: fn(Person)) {
  with_stadium(() => {
    scene.agree(december(1))
    _ = assign(hire("Ann", :worker), north, :cashier, hour(14), none)
    _ = assign(hire("Bo", :worker), north, :cashier, hour(14), none)
    _ = assign(hire("Cy", :worker), grill, :cook, hour(14), none)
    _ = assign(hire("Di", :worker), south, :cashier, hour(14), none)
    expect scene.supply(north, grill, hour(14), none).status() == 201

    register = scene.add_register(north)
    for at in [hour(15), hour(18) + 30] {
      expect scene.tip(register, "{at}", at, 800).status() == 201
    }

    check(hire("Sue", :supervisor))
  })
}

// The times of the assignment that a move started.
pub fn new_times(reply: Reply) -> Span {
  expect reply.status() == 201
  json.decode<Assignment>(reply.body).span()
}

pub fn ended_by(reply: Reply) -> List<Assignment> {
  expect reply.status() == 200
  json.decode<List<Assignment>>(reply.json_at("ended"))
}

// Clocks out a place at 18:00, and returns the ids of the assignments that it ended.
pub fn close(supervisor: TestClient, place: PlaceId) -> List<Int> {
  ended_by(scene.clock_out_place(place, hour(18), by: supervisor)).map(job => job.id)
}

// These two have an item for each assignment, in order of id.
pub fn all_times() -> List<Span> { scene.listed_assignments().map(job => job.span()) }

pub fn history_sizes() -> List<Int> {
  scene.listed_assignments().map(job => scene.history_size(job.id))
}
