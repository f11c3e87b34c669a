import tasks
import server/access_test { Customer }
import server/request_search
import server/scenarios { anonymous }
import server/test_db
import server/two_worlds
import ./payroll
import ./samples { grill, minute, north, south }
import ./scene { add_register, admin, hire, with_stadium }

with scenarios, Keys, keys.KeyChecks = scene.fake_keys()

const least_ranks: List<(Text, Access)> = [
  ("GET /places", :worker),
  ("GET /agreements", :worker),
  ("GET /assignments", :worker),
  ("GET /assignments/:id/history", :worker),
  ("GET /statement", :worker),
  ("GET /pool", :worker),
  ("GET /payslips", :worker),
  ("GET /accounts", :supervisor),
  ("GET /supplies", :supervisor),
  ("GET /supplies/:id/history", :supervisor),
  ("POST /supplies", :supervisor),
  ("PATCH /supplies/:id", :supervisor),
  ("POST /assignments", :supervisor),
  ("POST /assignments/:id/end", :supervisor),
  ("POST /assignments/:id/move", :supervisor),
  ("POST /places/:id/clock-out", :supervisor),
  ("POST /accounts", :manager),
  ("POST /accounts/:id/token", :manager),
  ("DELETE /accounts/:id/token", :manager),
  ("GET /accounts/:id/statement", :manager),
  ("POST /places", :manager),
  ("POST /agreements", :manager),
  ("GET /assignments/:id/preview", :manager),
  ("POST /assignments/:id/corrections", :manager),
  ("GET /payouts", :manager),
  ("GET /pay-runs/preview", :manager),
  ("POST /pay-runs", :manager),
  ("GET /pay-runs", :manager),
  ("GET /pay-runs/:id", :manager),
]

test "each route admits the ranks that it should, and no others" {
  with_stadium(() => {
    clients = Access.all.map(rank => {
      if rank == :register { add_register(north) } else { hire(rank.name, rank).client }
    })

    // A new route fails here until it's listed.
    listed = least_ranks.map(((route, _)) => route) + ["POST /tips", "GET /healthz"]
    served = scenarios.served_routes().map(((method, pattern)) => "{method} {pattern}")
    expect served.sorted() == listed.sorted()

    for (route, least) in least_ranks {
      request = route.replace(":id", "9")
      [method, path] = request.words().list() else panic("a route is a method and a path")
      expect anonymous().call(method, path, "").status() == 401
      for i, client in clients {
        expect (client.call(method, path, "").status() == 403) == (i < Int(least))
      }
    }

    expect clients.map(client => scene.tip(client, "a", 0, 100).status()) == [201, 403, 403, 403]
  })
}

test "no route that writes admits a token that ended while the request was on its way" {
  ending = each("DELETE", "POST")
  with_stadium(() => {
    (meg, till) = (hire("meg", :manager), scene.add_register_account(north))
    writes = scenarios.served_routes().filter(((method, _)) => method != "GET")
    for (method, pattern) in writes {
      id = if pattern == "/tips" { till.id } else { meg.id }
      sender = scene.with_new_token("sender", admin(), id).with_slow_body(400ms)
      (reply, _) = tasks.all(
        () => sender.call(method, pattern.replace(":id", "9"), "\{}"),
        () => {
          scenarios.wait(200ms)
          admin().call(ending, "/accounts/{id}/token", "")
        },
      )

      expect (method, pattern, reply.status()) == (method, pattern, 401)
    }
  })
}

test "only tips are saved by a token whose issuer was revoked while the request was on its way" {
  with_stadium(() => {
    (mo, gus, till) =
      (hire("mo", :manager), hire("gus", :manager), scene.add_register_account(north))
    order =
      json.object().put("order_id", "a").put("ordered_at", minute(0)).put("cents", 500).finish()
    for (method, pattern) in scenarios.served_routes().filter(((method, _)) => method != "GET") {
      (holder, expected) = if pattern == "/tips" { (till, 201) } else { (gus, 401) }
      issuer = scene.with_new_token("mo", admin(), mo.id)
      sender = scene.with_new_token("sender", issuer, holder.id).with_slow_body(400ms)
      (reply, _) = tasks.all(
        () => sender.call(method, pattern.replace(":id", "9"), order),
        () => {
          scenarios.wait(200ms)
          admin().delete("/accounts/{mo.id}/token")
        },
      )

      expect (method, pattern, Int(reply.status())) == (method, pattern, expected)
    }
  })
}

fn set_up_match(name: Str) -> Customer {
  (manager, worker, register) =
    (hire("{name} manager", :manager), hire(name, :worker), add_register(north))
  scene.agree(0)
  _ = scene.supply(north, grill, 0, 90)
  id = scene.assign(worker, grill, :cook, 0, none)
  _ = scene.tip(register, name, 45, 500)
  _ = manager.client.get("/assignments/{id}/preview?starts_at={minute(50)}")
  _ = payroll.pay(0, by: manager.client)
  Customer { people: [manager.client, worker.client, register] }
}

test "no request makes the server fail" (seed: request_search.Seed) {
  set_time_limit(10m)
  request_search.run(with_stadium, seed, set_up_match, requests: 300)
}

// Everyone works a counter, whatever their rank. The manager also has another manager's token.
fn set_up_ranks(name: Str) -> Customer {
  (manager, other_manager) = (hire("{name} manager", :manager), hire("{name} deputy", :manager))
  (supervisor, worker) = (hire("{name} supervisor", :supervisor), hire(name, :worker))
  borrowed = scene.with_new_token("{name} borrowed", manager.client, other_manager.id)
  register = add_register(north)

  stand = admin().post("/places", json.object().put("name", name).put("kind", "stand").finish())
  for from in [0, 45] {
    id = scene.supply(PlaceId(stand.int_at("id")), grill, from, from + 40).int_at("id")
    _ = admin().patch("/supplies/{id}", json.object().put("ends_at", minute(from + 45)).finish())
  }

  scene.agree(0)
  for person in [manager, supervisor, worker] {
    id = scene.assign(person, north, :cashier, 10, 90)
    correction = json.object().put("starts_at", minute(0)).put("reason", name).finish()
    _ = admin().post("/assignments/{id}/corrections", correction)
    _ = scene.move(id, 80)
    _ = scene.clock_out(id, 70)
  }

  _ = scene.clock_out_place(north, 85)
  _ = scene.tip(register, name, 45, 500)
  through = 90 + manager.id
  _ = payroll.pay(through, payroll.preview(through).text_at("fingerprint"), by: manager.client)
  Customer {
    people: [manager.client, borrowed, supervisor.client, worker.client, register],
    never_changes: [
      ([manager.client, borrowed], "select * from assignment where worker_id = {manager.id}"),
      ([supervisor.client], "select * from assignment where worker_id = {supervisor.id}"),
      ([worker.client, register], "select * from assignment"),
      ([supervisor.client, worker.client, register], "select * from pay_run"),
    ],
  }
}

test "no route lets anyone record or change their own hours" {
  set_time_limit(10m)
  access_test.run(with_stadium, set_up_ranks, [:shared("/*")], read_rows: test_db.rows)
}

test "no reply to a worker or a supervisor depends on a tip that only others share" {
  set_time_limit(10m)
  two_worlds.run(with_stadium, worlds => {
    (ann, bo, sue) = (hire("ann", :worker), hire("bo", :worker), hire("sue", :supervisor))
    (register, other_register) = (add_register(north), add_register(south))
    scene.agree(0)
    _ = scene.supply(north, grill, 0, 90)
    anns_job = scene.assign(ann, north, :cashier, 0, 90)

    // Bo and Sue work beside Ann until minute 40, when Bo leaves and Sue starts to supervise.
    _ = scene.assign(bo, grill, :cook, 0, 40)
    _ = scene.assign(sue, north, :runner, 0, 90)
    _ = scene.assign(sue, north, :supervisor, 40, 90)
    for at in [20, 95] { _ = scene.tip(register, "order {at}", at, 600) }

    outsiders = [bo.client, sue.client, other_register, anonymous()]
    _ = worlds.secretly_either(
      owner: ann.client,
      outsiders,
      () => scene.tip(register, "a", 40, 500),
      () => scene.tip(register, "a", 40, 77_700),
    )

    expect payroll.pay(100).status() == 201

    // The search can't find a time that these two routes accept.
    for outsider in outsiders {
      _ = scene.move(anns_job, 60, by: outsider)
      _ = scene.clock_out(anns_job, 50, by: outsider)
    }
  })
}
