import keys
import server/scenarios { anonymous }
import ./scene { admin, with_server }

with scenarios, Keys, keys.KeyChecks = scene.fake_keys()

test "the admin adds an account, and a stranger can't" {
  with_server(() => {
    ann = `{"name":"Ann","access":"worker"}`
    expect anonymous().post("/accounts", ann).status() == 401
    expect admin().post("/accounts", ann).int_at("id") == 2
    expect admin().post("/accounts", `{"name":" ","access":"worker"}`).status() == 400
    expect admin().post("/accounts", `{"name":"Bo"}`).status() == 400
  })
}
