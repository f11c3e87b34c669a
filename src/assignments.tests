import keys
import server/scenarios
import ./samples { minute, north, south }
import ./scene { admin, assign, hire, with_stadium }

with scenarios, Keys, keys.KeyChecks = scene.fake_keys()

test "a worker sees their own assignments, and a supervisor everyone's" {
  with_stadium(() => {
    (ann, bo, sue) = (hire("ann", :worker), hire("bo", :worker), hire("sue", :supervisor))
    _ = assign(ann, north, :cashier, 0, 45)
    _ = assign(bo, south, :runner, 0, none)

    expect ann.client.get("/assignments").int_at("items.size") == 1
    expect ann.client.get("/assignments?worker_id={bo.id}").int_at("items.size") == 0
    expect sue.client.get("/assignments").int_at("items.size") == 2
    for filter in ["worker_id={bo.id}", "place_id={Int(south)}", "from={minute(45)}"] {
      found = sue.client.get("/assignments?{filter}")
      expect found.int_at("items.size") == 1 and found.int_at("items.0.worker_id") == bo.id
    }
  })
}

test "a supervisor can assign others, but not themselves" {
  with_stadium(() => {
    (ann, sue) = (hire("ann", :worker), hire("sue", :supervisor))
    expect scene.record(sue.client, samples.works(AccountId(ann.id), north, :cashier, 0, 90))
        .status()
      == 201
    expect scene.record(sue.client, samples.works(AccountId(sue.id), north, :cashier, 0, 90))
        .status()
      == 403
  })
}

test "a supervisor can't end their own supervising, or move themselves" {
  with_stadium(() => {
    sue = hire("sue", :supervisor)
    id = assign(sue, north, :supervisor, 0, none)
    expect scene.clock_out(id, 45, by: sue.client).status() == 404
    expect scene.move(id, 45, by: sue.client).status() == 404
  })
}

test "an assignment needs a person, a place and a start before its end" {
  with_stadium(() => {
    job = samples.works(AccountId(hire("ann", :worker).id), north, :cashier, 0, 90)
    (no_worker, no_place) =
      (Assignment { ..job, worker_id: AccountId(99) }, Assignment { ..job, place_id: PlaceId(99) })
    expect scene.record(admin(), no_worker).text_at("code") == "no_such_worker"
    expect scene.record(admin(), no_place).text_at("code") == "no_such_place"
    expect scene.record(admin(), Assignment { ..job, starts_at: minute(90) }).status() == 400
  })
}
