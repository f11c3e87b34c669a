import keys
import server/scenarios { anonymous }
import server/test_db
import ./samples { grill, minute, north }
import ./scene { Person, admin, hire, with_stadium }

with scenarios, Keys, keys.KeyChecks = scene.fake_keys()

test "a misspelled query is refused by name, and changes nothing" {
  with_stadium(() => {
    Person { id, client: meg } = hire("meg", :manager)
    saved = test_db.read_rows()
    for (name, reply) in [
      ("starts_at", meg.get("/payouts?starts_at=2026-12-26T00:00:00Z")),
      ("form", meg.get("/statement?form=2026-12-26T00:00:00Z")),
      ("worker", meg.get("/assignments?worker={id}")),
      ("starts_at, ends_at", meg.get("/pool?starts_at&from={minute(0)}&ends_at=")),
      ("limit", meg.post("/places?limit=1", `{"name":"East","kind":"stand"}`)),
      ("x", meg.post("/places?x=1", `{"name":"East","kind":"stand"}`)),
    ] {
      expect reply.status() == 400 and reply.text_at("field") == name
    }

    expect test_db.read_rows() == saved
    expect anonymous().get("/payouts?x=1").status() == 401
    for path in ["/payouts", "/assignments?worker_id={id}&limit=1", "/healthz?x=1"] {
      expect meg.get(path).status() == 200
    }
  })
}

// Each kind of record has one whose id is 1.
fn with_records(check: fn()) {
  with_stadium(() => {
    _ = scene.assign(hire("ann", :worker), north, :cashier, 0, 90)
    _ = scene.supply(north, grill, 0, 90)
    check()
  })
}

// A route that reads a name can't use this value, so any other reply means that it was ignored.
test "no route ignores a name in its query, however that's written" {
  set_time_limit(2m)
  names = "from to after limit worker_id place_id stand_id starts_at ends_at through id From to[] é".words()
    .list()
  with_records(() => {
    register = scene.add_register(north)
    for (method, pattern) in scenarios.served_routes() {
      if pattern == "/healthz" { continue }
      (client, path) =
        (if pattern == "/tips" { register } else { admin() }, pattern.replace(":id", "1"))
      for name in names {
        for written in [
          name.percent_encode(),
          name.bytes.map(byte => "%{Int(byte).hex(2)}").join(""),
        ] {
          reply = client.call(method, "{path}?{written}=nonsense", "")
          expect (method, pattern, written, reply.status()) == (method, pattern, written, 400)
          expect (method, pattern, reply.text_at("error").contains(name)) == (method, pattern, true)
        }
      }
    }
  })
}

test "each route takes all the names that README.md gives it" {
  with_records(() => {
    (period, paging) = ("from={minute(0)}&to={minute(90)}", "after=&limit=1")
    ann = scene.id_of("ann")
    for path in [
      "/statement?{period}",
      "/pool?{period}",
      "/assignments?{period}&worker_id={ann}&place_id={Int(north)}&{paging}",
      "/assignments/1/history?{paging}",
      "/places?{paging}",
      "/agreements?{paging}",
      "/supplies?{period}&stand_id={Int(north)}&{paging}",
      "/supplies/1/history?{paging}",
      "/accounts?{paging}",
      "/assignments/1/preview?starts_at={minute(1)}&ends_at=",
      "/payouts?{period}",
      "/accounts/{ann}/statement?{period}",
      "/pay-runs/preview?through={minute(100)}",
      "/pay-runs?{paging}",
      "/payslips?{paging}",
    ] {
      for method in ["GET", "HEAD"] {
        expect (method, path, admin().call(method, path, "").status()) == (method, path, 200)
      }
    }
  })
}

// A tip has its order_id in place of a key, and a new token can't be sent twice.
test "every route that takes an idempotency key refuses an empty one in the same way" {
  with_records(() => {
    sender = admin().with_header("idempotency-key", " ")
    (usual, saved) = (sender.post("/places", "\{}"), test_db.read_rows())
    expect usual.text_at("code") == "odd_key"
    for (method, pattern) in scenarios.served_routes() {
      if method == "GET" or "{method} {pattern}" is "POST /tips" | "POST /accounts/:id/token" {
        continue
      }

      reply = sender.call(method, pattern.replace(":id", "1"), "\{}")
      expect (method, pattern, reply.status(), reply.body) == (method, pattern, 400, usual.body)
    }

    expect test_db.read_rows() == saved
  })
}
