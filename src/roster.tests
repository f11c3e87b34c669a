import ./samples {
  agreed, ann, bo, cy, fryer, grill, minute, north, south, supplied, usual_weights, works,
}

fn roster_of(assignments: [Assignment], supplies: [Supply] = []) -> Roster {
  Roster { assignments, supplies, agreements: [] }
}

fn Roster.roles(self, stand: PlaceId, at: Int) -> List<(AccountId, Role)> {
  @crew(stand, minute(at), usual_weights).map(member => (member.worker_id, member.role))
}

test "at the moment of a move, a worker is at the new stand alone" {
  roster = roster_of([works(ann, north, :cashier, 0, 45), works(ann, south, :runner, 45, none)])
  expect roster.roles(north, 44) == [(ann, :cashier)] and roster.roles(south, 44).is_empty()
  expect roster.roles(north, 45).is_empty() and roster.roles(south, 45) == [(ann, :runner)]
}

test "a cook shares at each stand for as long as their kitchen supplies it" {
  roster = roster_of(
    [works(bo, grill, :cook, 0, 90), works(cy, fryer, :cook, 0, 90)],
    [
      supplied(north, grill, 0, none),
      supplied(south, grill, 0, 45),
      supplied(south, fryer, 45, 90),
    ],
  )
  expect roster.roles(north, 44) == [(bo, :cook)] and roster.roles(south, 44) == [(bo, :cook)]
  expect roster.roles(north, 45) == [(bo, :cook)] and roster.roles(south, 45) == [(cy, :cook)]
}

test "a cook who also works the counter has one share, at the larger weight" {
  roster = roster_of(
    [
      works(bo, grill, :cook, 0, 90),
      works(bo, north, :cashier, 0, 45),
      works(bo, north, :runner, 0, 90),
    ],
    [supplied(north, grill, 0, none)],
  )
  expect roster.roles(north, 0) == [(bo, :cashier)] and roster.roles(north, 45) == [(bo, :cook)]
}

test "supervising another stand stops a share for just that long" {
  roster = roster_of([works(ann, north, :cashier, 0, 90), works(ann, south, :supervisor, 10, 20)])
  expect [9, 10, 19, 20].map(at => roster.roles(north, at).size) == [1, 0, 0, 1]
}

test "a role with no weight has no share" {
  expect roster_of([works(ann, north, :prep, 0, 90)]).roles(north, 0).is_empty()
}

test "the latest agreement to have started applies, and on a tie the last recorded" {
  (second, third) = (Weights { ..usual_weights, cook: 5 }, Weights { ..usual_weights, cook: 7 })
  agreements = [agreed(2, 45, second), agreed(3, 45, third), agreed(4, 10)]
  roster = Roster { assignments: [], supplies: [], agreements: agreements.list() }
  expect roster.weights_at(minute(9)) is none
  expect roster.weights_at(minute(44)) == usual_weights
  expect roster.weights_at(minute(45)) == third
}

test "a stand's roster has a kitchen's work only while that supplies it, and supervising only then" {
  kept = [
    works(ann, north, :cashier, 0, 30),
    works(bo, grill, :cook, 40, 46),
    works(cy, fryer, :cook, 0, none),
    works(ann, fryer, :supervisor, 29, 40),
  ]

  dropped = [
    works(ann, south, :cashier, 0, 90),
    works(bo, grill, :cook, 45, 90),
    works(bo, fryer, :cook, 0, 45),
    works(ann, north, :supervisor, 30, 90),
  ]

  supplies = [supplied(north, grill, 0, 45), supplied(north, fryer, 45, 90)]
  whole = roster_of(dropped[..] + kept, supplies[..] + [supplied(south, grill, 0, 90)])
  expect whole.for_stand(north) == roster_of(kept, supplies)
}
