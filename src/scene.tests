// Helpers for the tests that run the real server beside an empty database, on a simulated network
// and clock.
import json
import keys { FakeKeys }
import server/db { Schema }
import server/scenarios { Reply, TestClient, as_user }
import server/test_db
import ./access { Access }
import ./database
import ./ids { AccountId, PlaceId }
import ./main as server
import ./model { Match }
import ./records { Assignment, Role, Weights }
import ./samples { When, fryer, grill, minute, north, south, to_minute, usual_weights }
import ./span { Span }

const admin_token: Str = "the admin's token for tests"

// The test database accepts any client, so its password is empty.
pub fn fake_keys() -> FakeKeys {
  FakeKeys.with_keys([("DATABASE_URL", "".bytes), ("ADMIN_TOKEN", admin_token.bytes)])
}

pub fn with_server(scene: fn()) { test_db.run(server.main, database.Migrations.steps, scene) }

// The migrations of an earlier build, which end before the first whose SQL has those words.
pub fn migrations_before(words: Str) -> List<db.Step> {
  steps = database.Migrations.steps
  first_missing = steps.find_where(step => step.statement().with_placeholders().contains(words))
  copy steps[..(first_missing else panic("no migration has those words"))]
}

pub fn with_token(name: Str, token: Str) -> TestClient {
  as_user(name).with_header("authorization", "Bearer {token}")
}

pub fn admin() -> TestClient { with_token("admin", admin_token) }

pub data Person { id: Int, client: TestClient }

pub fn hire(name: Str, rank: Access) -> Person {
  add_account(name, json.object().put("name", name).put("access", rank).finish())
}

fn add_account(name: Str, body: Str) -> Person {
  id = admin().post("/accounts", body).int_at("id")
  Person { id, client: with_new_token(name, admin(), id) }
}

pub fn with_new_token(name: Str, issuer: TestClient, account: Int) -> TestClient {
  with_token(name, issuer.post("/accounts/{account}/token", "").text_at("token"))
}

pub fn Person.with_token_from(self, issuer: Person) -> Person {
  Person { id: @id, client: with_new_token(@client.name, issuer.client, @id) }
}

fn add_place(name: Str, kind: Str) -> PlaceId {
  body = json.object().put("name", name).put("kind", kind).finish()
  PlaceId(admin().post("/places", body).int_at("id"))
}

fn add_first_places() {
  expect add_place("North", "stand") == north and add_place("South", "stand") == south
  expect add_place("Grill", "kitchen") == grill
}

// Starts the server with the stands and kitchens of samples.tests.
pub fn with_stadium(scene: fn()) {
  with_server(() => {
    add_first_places()
    expect add_place("Fryer", "kitchen") == fryer
    scene()
  })
}

// Starts it with just North, South and the Grill, and with weights that were agreed in August 2026.
pub fn with_agreed_weights(scene: fn()) {
  with_server(() => {
    add_first_places()
    agree(to_minute(samples.utc(2026, 8, 1)), Weights { cashier: 3, runner: 2, cook: 2, prep: 1 })
    scene()
  })
}

data NewSupply is json.Json {
  stand_id: PlaceId,
  kitchen_id: PlaceId,
  starts_at: Moment,
  ends_at: Moment?,
}

pub fn supply(
  stand_id: PlaceId,
  kitchen_id: PlaceId,
  from: Int,
  to: Int?,
  supervisor: TestClient = admin(),
) -> Reply {
  new = NewSupply { stand_id, kitchen_id, starts_at: minute(from), ends_at: to.map(minute) }
  supervisor.post("/supplies", json.encode(new))
}

pub fn agree(from: Int, weights: Weights = usual_weights) {
  body = json.object().put("starts_at", minute(from)).put("weights", weights).finish()
  expect admin().post("/agreements", body).status() == 201
}

data NewAssignment is json.Json {
  worker_id: AccountId,
  place_id: PlaceId,
  role: Role,
  starts_at: Moment,
  ends_at: Moment?,
}

pub fn record(supervisor: TestClient, job: Assignment) -> Reply {
  Assignment { worker_id, place_id, role, starts_at, ends_at, .. } = job
  new = NewAssignment { worker_id, place_id, role, starts_at, ends_at }
  supervisor.post("/assignments", json.encode(new))
}

// Returns the assignment's id.
pub fn assign(person: Person, place: PlaceId, role: Role, from: Int, to: Int?) -> Int {
  record(admin(), samples.works(AccountId(person.id), place, role, from, to)).int_at("id")
}

pub fn correct(id: Int, times: Span, reason: Str = "misrecorded") -> Reply {
  body = json.object().put("starts_at", times.starts_at).put("ends_at", times.ends_at)
  admin().post("/assignments/{id}/corrections", body.put("reason", reason).finish())
}

// Whatever is none is left out of the request. An `ends_at` that's `some(none)` is sent as null.
data Move is json.Json { at: Moment, place_id: PlaceId?, role: Role?, ends_at: Moment?? }

pub fn move(
  id: Int,
  at: any When,
  place_id: PlaceId? = none,
  role: Role? = none,
  until: Int?? = none,
  by: TestClient = admin(),
) -> Reply {
  body = Move { at: at.moment(), place_id, role, ends_at: until.map(end => end.map(minute)) }
  by.post("/assignments/{id}/move", json.encode(body))
}

data ClockOut is json.Json { at: Moment }

pub fn clock_out(id: Int, at: any When, by: TestClient = admin()) -> Reply {
  by.post("/assignments/{id}/end", json.encode(ClockOut { at: at.moment() }))
}

pub fn clock_out_place(place: PlaceId, at: any When, by: TestClient = admin()) -> Reply {
  by.post("/places/{Int(place)}/clock-out", json.encode(ClockOut { at: at.moment() }))
}

pub fn listed_assignments(query: Str = "") -> List<Assignment> {
  json.decode<List<Assignment>>(admin().get("/assignments{query}").json_at("items"))
}

data Account is json.Json { id: Int, name: Text }

fn accounts() -> List<Account> {
  json.decode<List<Account>>(admin().get("/accounts").json_at("items"))
}

pub fn id_of(name: Str) -> Int {
  accounts().first_where(each => each.name == name)?.id else panic("nobody has that name")
}

pub fn assignments_of(name: Str) -> List<Assignment> {
  listed_assignments("?worker_id={id_of(name)}")
}

pub fn history_of(id: Int) -> Reply { admin().get("/assignments/{id}/history") }

pub fn history_size(id: Int) -> Int { history_of(id).int_at("items.size") }

pub fn add_register(stand: PlaceId) -> TestClient { add_register_account(stand).client }

pub fn add_register_account(stand: PlaceId) -> Person {
  name = "register at {Int(stand)}"
  body = json.object().put("name", name).put("access", "register").put("stand_id", stand).finish()
  add_account(name, body)
}

pub fn tip(register: TestClient, order_id: Str, at: any When, cents: Int) -> Reply {
  order = json.object().put("order_id", order_id).put("ordered_at", at.moment())
  register.post("/tips", order.put("cents", cents).finish())
}

// What the person's own statement adds up to.
pub fn earned(person: Person, query: Str = "") -> Int {
  person.client.get("/statement{query}").int_at("earned_cents")
}

data Payout is json.Json { worker_id: Int, earned_cents: Int }

// The name and cents of each person who has a share, in order of id.
pub fn payouts(query: Str = "") -> List<(Text, Int)> {
  rows = json.decode<List<Payout>>(admin().get("/payouts{query}").json_at("workers"))
  names = Map.of(accounts(), each => (each.id, each.name))
  earners = rows.filter(each => each.earned_cents != 0)
  earners.map(each => (names.get(each.worker_id) else panic("it's listed"), each.earned_cents))
}

// Expects the request to get that refusal, and to change no row.
pub fn expect_refused(status: Int, code: Str, request: fn() -> Reply) {
  saved = test_db.read_rows()
  reply = request()
  expect reply.status() == status and reply.text_at("code") == code
  expect test_db.read_rows() == saved
}

// Records a match's roster, and submits its tips. They go one at a time, so each gets the id that
// it has in the model.
pub fn play(played: Match) {
  for agreement in played.roster.agreements {
    agree(to_minute(agreement.starts_at), agreement.weights)
  }

  for job in played.roster.assignments { expect record(admin(), job).status() == 201 }
  for each in played.roster.supplies {
    (from, to) = (to_minute(each.starts_at), each.ends_at.map(to_minute))
    expect supply(each.stand_id, each.kitchen_id, from, to).status() == 201
  }

  (at_north, at_south) = (add_register(north), add_register(south))
  for (stand, each) in played.tips {
    register = if stand == north { at_north } else { at_south }
    expect tip(register, "{each.id}", each.ordered_at, each.cents).int_at("id") == each.id
  }
}
