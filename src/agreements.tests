import json
import keys
import server/scenarios
import ./samples { usual_weights }
import ./scene { admin, agree, hire, with_server }

with scenarios, Keys, keys.KeyChecks = scene.fake_keys()

test "workers can read the weights that were agreed" {
  with_server(() => {
    agree(0)
    listed = hire("ann", :worker).client.get("/agreements")
    expect listed.json_at("items.0.weights") == json.encode(usual_weights)
  })
}

test "workers can see who backdated an agreement, and when" {
  with_server(() => {
    pat = hire("pat", :manager)
    body = json.object().put("starts_at", samples.minute(0)).put("weights", usual_weights).finish()
    added = pat.client.post("/agreements", body)

    listed = hire("ann", :worker).client.get("/agreements")
    expect listed.int_at("items.0.recorded_by") == pat.id
    expect listed.text_at("items.0.recorded_at").starts_with("2027-03-01T09:00")
    expect listed.json_at("items.0") == added.body
  })
}

test "an agreement can't pay supervisors, skip a role or have a negative weight" {
  with_server(() => {
    for weights in [
      `{"cashier":1,"runner":1,"cook":1,"prep":1,"supervisor":1}`,
      `{"cashier":1,"runner":1,"cook":1}`,
      `{"cashier":1,"runner":1,"cook":1,"prep":-1}`,
    ] {
      body = `{"starts_at":"2027-01-01T00:00:00Z","weights":` + weights + "}"
      expect admin().post("/agreements", body).status() == 400
    }
  })
}
