import keys
import server/scenarios { anonymous }
import server/test_db
import ./scene { admin, hire, with_stadium }

with scenarios, Keys, keys.KeyChecks = scene.fake_keys()

test "a misspelled query is refused by name, and changes nothing" {
  with_stadium(() => {
    meg = hire("meg", :manager).client
    saved = test_db.read_rows()
    for (name, reply) in [
      ("starts_at", meg.get("/payouts?starts_at=2026-12-26T00:00:00Z")),
      ("form", meg.get("/statement?form=2026-12-26T00:00:00Z")),
      ("worker", meg.get("/assignments?worker=2")),
      ("x", meg.post("/places?x=1", `{"name":"East","kind":"stand"}`)),
    ] {
      expect reply.status() == 400 and reply.text_at("field") == name
    }

    expect test_db.read_rows() == saved
    for path in ["/payouts", "/assignments?worker_id=2&limit=1", "/healthz?x=1"] {
      expect meg.get(path).status() == 200
    }
  })
}
