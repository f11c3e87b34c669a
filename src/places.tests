import keys
import server/scenarios
import ./scene { admin, hire, with_server }

with scenarios, Keys, keys.KeyChecks = scene.fake_keys()

test "a manager adds a place once, and workers can look it up" {
  with_server(() => {
    (ann, north) = (hire("ann", :worker), `{"name":"North","kind":"stand"}`)
    expect ann.client.post("/places", north).status() == 403
    expect admin().post("/places", north).status() == 201
    expect admin().post("/places", north).text_at("code") == "name_taken"
    expect ann.client.get("/places").json_at("items") == `[{"id":1,"name":"North","kind":"stand"}]`
  })
}
