import keys
import server/scenarios { anonymous }
import ./samples
import ./scene { admin, hire, with_server }

with scenarios, Keys, keys.KeyChecks = scene.fake_keys()

test "the admin adds an account, and a stranger can't" {
  with_server(() => {
    ann = `{"name":"Ann","access":"worker"}`
    expect anonymous().post("/accounts", ann).status() == 401
    expect admin().post("/accounts", ann).int_at("id") == 2
    expect admin().post("/accounts", `{"name":" ","access":"worker"}`).status() == 400
    expect admin().post("/accounts", `{"name":"Bo"}`).status() == 400
  })
}

test "a token works until it's replaced or revoked" {
  with_server(() => {
    sue = hire("sue", :supervisor)
    expect sue.client.get("/accounts").text_at("items.1.name") == "sue"

    renewed = scene.with_token("sue", admin().post("/accounts/{sue.id}/token", "").text_at("token"))
    expect sue.client.get("/accounts").status() == 401
    expect renewed.get("/accounts").status() == 200

    expect admin().delete("/accounts/{sue.id}/token").status() == 204
    expect renewed.get("/accounts").status() == 401
  })
}

test "no manager can get a token for the admin's account" {
  with_server(() => {
    expect hire("max", :manager).client.post("/accounts/1/token", "").status() == 404
  })
}

test "a register belongs to a stand, and isn't a person who can be assigned" {
  scene.with_stadium(() => {
    for body in [
      `{"name":"Till","access":"register"}`,
      `{"name":"Till in a kitchen","access":"register","stand_id":3}`,
      `{"name":"Ann","access":"worker","stand_id":1}`,
    ] {
      expect admin().post("/accounts", body).status() == 400
    }

    id = admin().post("/accounts", `{"name":"Till","access":"register","stand_id":1}`).int_at("id")
    job = samples.works(AccountId(id), samples.north, :cashier, 0, 90)
    expect scene.record(admin(), job).text_at("code") == "no_such_worker"
  })
}
