// Helpers for the tests of pay runs, and the match that most of them start from.
import json
import server/scenarios { Reply, TestClient }
import ./ids { PlaceId }
import ./samples { Amounts, december, minute, north, south }
import ./scene { Person, add_register, admin, hire }
import ./settlement { Line }

// Returns the assignment's id.
pub fn work_shift(person: Person, stand: PlaceId, day: Int) -> Int {
  scene.assign(person, stand, :cashier, december(day, 14), december(day, 18))
}

pub data Stadium { ann: Person, bo: Person, cy: Person, north_register: TestClient }

pub const anns_shift = 1
pub const bos_shift = 2

// On the 5th, Ann and Bo share 1,000 cents at North, and South's 400 are pooled.
pub fn with_first_match(check: fn(Stadium)) {
  scene.with_stadium(() => {
    (ann, bo, cy) = (hire("Ann", :worker), hire("Bo", :worker), hire("Cy", :worker))
    stadium = Stadium { ann, bo, cy, north_register: add_register(north) }
    scene.agree(december(1))
    stadium.play(5, 1000)
    expect scene.tip(add_register(south), "5", december(5, 15), 400).status() == 201
    check(stadium)
  })
}

// Ann and Bo work at North, which takes one tip.
pub fn Stadium.play(self, day: Int, cents: Int) {
  for person in [@ann, @bo] { _ = work_shift(person, north, day) }
  expect scene.tip(@north_register, "{day}", december(day, 15), cents).status() == 201
}

// After this, Bo wasn't there for the first match's tip.
pub fn correct_bos_start() {
  expect scene.correct(bos_shift, samples.minutes(december(5, 16), december(5, 18))).status() == 200
}

pub fn preview(through: Int) -> Reply { admin().get("/pay-runs/preview?through={minute(through)}") }

data NewRun is json.Json { through: Moment, fingerprint: Text? }

pub fn pay(through: Int, fingerprint: Str? = none, by: TestClient = admin()) -> Reply {
  by.post("/pay-runs", json.encode(NewRun { through: minute(through), fingerprint }))
}

pub fn lines_of(run: Reply) -> List<(Text, Amounts)> {
  json.decode<List<Line>>(run.json_at("lines")).map(line => (line.name, samples.amounts(line)))
}

pub fn payslips(person: Person) -> List<Line> {
  json.decode<List<Line>>(person.client.get("/payslips").json_at("items"))
}

// Tipped, pooled and to pay.
pub fn totals_of(run: Reply) -> (Int, Int, Int) {
  (run.int_at("tipped_cents"), run.int_at("pooled_cents"), run.int_at("pay_cents"))
}

pub const even_lines: List<(Text, Amounts)> = [
  ("Ann", Amounts { new: 500, pay: 500 }),
  ("Bo", Amounts { new: 500, pay: 500 }),
]
