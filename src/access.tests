import server/access_test { Customer }
import server/request_search
import server/scenarios { anonymous }
import ./samples { grill, north }
import ./scene { add_register, hire, with_stadium }

with scenarios, Keys, keys.KeyChecks = scene.fake_keys()

const least_ranks: List<(Text, Access)> = [
  ("GET /places", :worker),
  ("GET /agreements", :worker),
  ("GET /assignments", :worker),
  ("GET /assignments/9/history", :worker),
  ("GET /statement", :worker),
  ("GET /pool", :worker),
  ("GET /accounts", :supervisor),
  ("GET /supplies", :supervisor),
  ("POST /supplies", :supervisor),
  ("PATCH /supplies/9", :supervisor),
  ("POST /assignments", :supervisor),
  ("POST /assignments/9/end", :supervisor),
  ("POST /assignments/9/move", :supervisor),
  ("POST /accounts", :manager),
  ("POST /accounts/9/token", :manager),
  ("DELETE /accounts/9/token", :manager),
  ("GET /accounts/9/statement", :manager),
  ("POST /places", :manager),
  ("POST /agreements", :manager),
  ("GET /assignments/9/preview", :manager),
  ("POST /assignments/9/corrections", :manager),
  ("GET /payouts", :manager),
]

test "each route admits the ranks that it should, and no others" {
  with_stadium(() => {
    clients = Access.all.map(rank => {
      if rank == :register { add_register(north) } else { hire(rank.name, rank).client }
    })

    for (route, least) in least_ranks {
      [method, path] = route.words().list() else panic("a route is a method and a path")
      expect anonymous().call(method, path, "").status() == 401
      for i, client in clients {
        expect (client.call(method, path, "").status() == 403) == (i < Int(least))
      }
    }

    expect clients.map(client => scene.tip(client, "a", 0, 100).status()) == [201, 403, 403, 403]
  })
}

fn set_up_match(name: Str) -> Customer {
  (manager, worker, register) =
    (hire("{name} manager", :manager), hire(name, :worker), add_register(north))
  scene.agree(0)
  _ = scene.supply(north, grill, 0, 90)
  id = scene.assign(worker, grill, :cook, 0, none)
  _ = scene.tip(register, name, 45, 500)
  _ = manager.client.get("/assignments/{id}/preview?starts_at={samples.minute(50)}")
  Customer { people: [manager.client, worker.client, register] }
}

test "no request makes the server fail" (seed: request_search.Seed) {
  set_time_limit(10m)
  request_search.run(with_stadium, seed, set_up_match, requests: 300)
}
