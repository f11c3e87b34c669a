import json
import keys
import tasks
import server/scenarios
import ./samples { minute, north, south }
import ./scene { admin, assign, hire, with_stadium }

with scenarios, Keys, keys.KeyChecks = scene.fake_keys()

test "a worker sees their own assignments, and a supervisor everyone's" {
  with_stadium(() => {
    (ann, bo, sue) = (hire("ann", :worker), hire("bo", :worker), hire("sue", :supervisor))
    _ = assign(ann, north, :cashier, 0, 45)
    _ = assign(bo, south, :runner, 0, none)

    expect ann.client.get("/assignments").int_at("items.size") == 1
    expect ann.client.get("/assignments?worker_id={bo.id}").int_at("items.size") == 0
    expect sue.client.get("/assignments").int_at("items.size") == 2
    for filter in ["worker_id={bo.id}", "place_id={Int(south)}", "from={minute(45)}"] {
      found = sue.client.get("/assignments?{filter}")
      expect found.int_at("items.size") == 1 and found.int_at("items.0.worker_id") == bo.id
    }
  })
}

test "a supervisor can assign others, but not themselves" {
  with_stadium(() => {
    (ann, sue) = (hire("ann", :worker), hire("sue", :supervisor))
    expect scene.record(sue.client, samples.works(AccountId(ann.id), north, :cashier, 0, 90))
        .status()
      == 201
    expect scene.record(sue.client, samples.works(AccountId(sue.id), north, :cashier, 0, 90))
        .status()
      == 403
  })
}

test "an assignment needs a person, a place and a start before its end" {
  with_stadium(() => {
    job = samples.works(AccountId(hire("ann", :worker).id), north, :cashier, 0, 90)
    (no_worker, no_place) =
      (Assignment { ..job, worker_id: AccountId(99) }, Assignment { ..job, place_id: PlaceId(99) })
    expect scene.record(admin(), no_worker).text_at("code") == "no_such_worker"
    expect scene.record(admin(), no_place).text_at("code") == "no_such_place"
    expect scene.record(admin(), Assignment { ..job, starts_at: minute(90) }).status() == 400
  })
}

fn move_body(at: Int, place: PlaceId) -> Text {
  json.object().put("at", minute(at)).put("place_id", place).finish()
}

test "a move gives the rest of an assignment to the new stand" {
  with_stadium(() => {
    (ann, sue) = (hire("ann", :worker), hire("sue", :supervisor))
    id = assign(ann, north, :cashier, 0, 90)
    expect sue.client.post("/assignments/{id}/move", move_body(30, PlaceId(99))).status() == 400
    expect sue.client.post("/assignments/{id}/move", move_body(45, south)).status() == 201

    jobs = json.decode<List<Assignment>>(ann.client.get("/assignments").json_at("items"))
    expect jobs.map(job => (job.place_id, job.role, job.span()))
      == [(north, :cashier, samples.minutes(0, 45)), (south, :cashier, samples.minutes(45, 90))]
  })
}

test "when two supervisors move a worker at once, the worker ends up in one place" {
  with_stadium(() => {
    (ann, supervisors) =
      (hire("ann", :worker), [hire("sue", :supervisor), hire("sam", :supervisor)])
    path = "/assignments/{assign(ann, north, :cashier, 0, none)}/move"
    statuses = tasks.map_index(2, i => {
      supervisors[i].client.post(path, move_body(45, [south, samples.grill][i])).status()
    })

    expect statuses.sorted() == [201, 409]
    expect ann.client.get("/assignments?from={minute(45)}").int_at("items.size") == 1
  })
}

test "a worker can see who clocked them out, and other workers can't" {
  with_stadium(() => {
    (ann, bo, sue) = (hire("ann", :worker), hire("bo", :worker), hire("sue", :supervisor))
    id = assign(ann, north, :cashier, 0, none)
    ended = sue.client.post("/assignments/{id}/end", json.object().put("at", minute(90)).finish())
    expect ended.text_at("ends_at") == "{minute(90)}"

    versions = ann.client.get("/assignments/{id}/history")
    expect versions.json_at("items.0.ends_at") == "null"
    expect versions.text_at("items.1.reason") == "clocked out"
    expect versions.int_at("items.1.recorded_by") == sue.id
    expect bo.client.get("/assignments/{id}/history").status() == 404
  })
}

test "a supervisor can't end their own supervising, or move themselves" {
  with_stadium(() => {
    sue = hire("sue", :supervisor)
    id = assign(sue, north, :supervisor, 0, none)
    body = json.object().put("at", minute(45)).finish()
    for action in ["end", "move"] {
      expect sue.client.post("/assignments/{id}/{action}", body).status() == 404
    }
  })
}
