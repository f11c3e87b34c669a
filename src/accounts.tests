import keys
import random
import tasks
import server/scenarios { TestClient, anonymous }
import server/test_db
import ./main as server
import ./samples { minute, north }
import ./scene { Person, admin, hire, with_new_token, with_server, with_stadium }

with scenarios, Keys, keys.KeyChecks = scene.fake_keys()

test "the admin adds an account, and a stranger can't" {
  with_server(() => {
    ann = `{"name":"Ann","access":"worker"}`
    expect anonymous().post("/accounts", ann).status() == 401
    expect admin().post("/accounts", ann).int_at("id") == 2
    expect admin().post("/accounts", `{"name":" ","access":"worker"}`).status() == 400
    expect admin().post("/accounts", `{"name":"Bo"}`).status() == 400
  })
}

test "the admin's token has no issuers, and a new account has no token" {
  with_server(() => {
    _ = admin().post("/accounts", `{"name":"Ann","access":"worker"}`)
    first = admin().get("/accounts?limit=1")
    expect first.json_at("items")
      == `[{"id":1,"name":"admin","access":"manager","token_issuers":[]}]`
    expect admin().get("/accounts?after={first.text_at("next")}").json_at("items")
      == `[{"id":2,"name":"Ann","access":"worker","token_issuers":null}]`
  })
}

test "a token works until it's replaced or revoked" {
  with_server(() => {
    sue = hire("sue", :supervisor)
    expect sue.client.get("/accounts").text_at("items.1.name") == "sue"

    renewed = scene.with_token("sue", admin().post("/accounts/{sue.id}/token", "").text_at("token"))
    expect sue.client.get("/accounts").status() == 401
    expect renewed.get("/accounts").status() == 200

    expect admin().delete("/accounts/{sue.id}/token").status() == 204
    expect renewed.get("/accounts").status() == 401
  })
}

test "a manager can't undo a revocation with a request that was already on its way" {
  with_server(() => {
    meg = hire("meg", :manager)
    path = "/accounts/{meg.id}/token"
    (renewal, revocation) = tasks.all(
      () => meg.client.with_slow_body(400ms).post(path, "\{}"),
      () => {
        scenarios.wait(200ms)
        admin().delete(path)
      },
    )

    expect (revocation.status(), renewal.status()) == (204, 401)
    expect test_db.rows("select id from account where token_hash is not null").is_empty()
  })
}

test "a revocation lasts, in whatever order it meets a renewal" {
  with_server(() => {
    meg = hire("meg", :manager)
    path = "/accounts/{meg.id}/token"
    (renewal, revocation) = simulate(
      only: [],
      () => tasks.all(() => meg.client.post(path, ""), () => admin().delete(path)),
    )

    expect renewal.status() is 201 | 401 and revocation.status() == 204
    expect test_db.rows("select id from account where token_hash is not null").is_empty()
  })
}

test "of two managers who revoke each other at once, one keeps their token" {
  with_server(() => {
    managers = [hire("meg", :manager), hire("max", :manager)]
    statuses = simulate(only: [], () => tasks.map_index(2, i => {
      managers[i].client.delete("/accounts/{managers[1 - i].id}/token").status()
    }))

    expect statuses.sorted() == [204, 401]
  })
}

data Staff {
  mo: Person,
  pat: Person,
  gus: Person,
  sam: Person,
  sue: Person,
  wes: Person,
  till: Person,
}

// Mo and Pat have tokens from the admin, Sue has one from Gus, and the rest have theirs from Mo.
fn hand_out_tokens() -> Staff {
  (mo, pat) = (hire("mo", :manager), hire("pat", :manager))
  gus = hire("gus", :manager).with_token_from(mo)
  Staff {
    mo,
    pat,
    gus,
    sam: hire("sam", :supervisor).with_token_from(mo),
    sue: hire("sue", :supervisor).with_token_from(gus),
    wes: hire("wes", :worker).with_token_from(mo),
    till: scene.add_register_account(north).with_token_from(mo),
  }
}

fn is_signed_out(person: Person) -> Bool { person.client.get("/places").status() == 401 }

test "revoking a manager ends the managers' and supervisors' tokens that came through them" {
  with_stadium(() => {
    Staff { mo, pat, gus, sam, sue, wes, till } = hand_out_tokens()
    expect admin().delete("/accounts/{mo.id}/token").status() == 204

    expect [mo, gus, sam, sue].map(is_signed_out) == [true, true, true, true]
    expect pat.client.get("/payouts").status() == 200
    expect wes.client.get("/statement").status() == 200
    expect scene.tip(till.client, "a", 45, 500).status() == 201

    listed = pat.client.get("/accounts")
    cases: List<(List<Person>, Text)> = [
      ([wes, till], "[1,{mo.id}]"),
      ([pat], "[1]"),
      ([mo, gus, sam, sue], "null"),
    ]

    for (people, issuers) in cases {
      for person in people {
        expect listed.json_at("items.{person.id - 1}.token_issuers") == issuers
      }
    }
  })
}

test "a revocation ends the caller's own token, though the account's was already gone" {
  with_stadium(() => {
    Staff { mo, pat, gus, .. } = hand_out_tokens()

    // Mo's latest token comes through Pat, so it ends with Pat's. Gus's came through an earlier
    // one.
    renewed = mo.with_token_from(pat)
    expect admin().delete("/accounts/{pat.id}/token").status() == 204
    expect is_signed_out(renewed) and not is_signed_out(gus)

    expect gus.client.delete("/accounts/{mo.id}/token").status() == 204
    expect is_signed_out(gus)
  })
}

test "the admin can't be revoked, which would end everyone's token" {
  with_stadium(() => {
    Staff { mo, pat, .. } = hand_out_tokens()
    for id in [1, 99] {
      expect mo.client.delete("/accounts/{id}/token").status() == 404
    }

    expect not [mo, pat].any(is_signed_out)
  })
}

test "replacing a manager's token ends only that one" {
  with_stadium(() => {
    Staff { mo, pat, gus, sam, sue, wes, till } = hand_out_tokens()
    renewed = Person { id: mo.id, client: with_new_token("mo", admin(), mo.id) }
    expect is_signed_out(mo)
    expect not [renewed, pat, gus, sam, sue, wes, till].any(is_signed_out)
  })
}

// An account, its latest token, and everyone who has had a hand in that if it still works.
data Holder { person: Person, rank: Access, issuers: List<Int>? }

test "whoever hands out and revokes tokens, just the right ones go on working" {
  set_time_limit(5m)
  seed = each(0..8)
  with_stadium(() => {
    ranks: List<Access> = [:manager, :manager, :manager, :manager, :supervisor, :worker, :register]
    var holders = [
      Holder { person: Person { id: 1, client: admin() }, rank: :manager, issuers: [] },
    ]
      + ranks.map(rank => {
        person = if rank == :register {
          scene.add_register_account(north)
        } else {
          hire(rank.name, rank)
        }

        Holder { person, rank, issuers: [1] }
      })

    var rng = random.new(seed)
    for _ in 0..25 {
      managers = holders.filter(each => each.rank == :manager and each.issuers is not none)
      (caller, at) = (managers[rng.below(managers.size)], 1 + rng.below(ranks.size))
      target = holders[at].person
      if rng.chance(0.7) {
        var issuers = caller.issuers else panic("the caller has a token")
        issuers.push_unique(caller.person.id)
        holders[at].person = target.with_token_from(caller.person)
        holders[at].issuers = issuers
      } else {
        expect caller.person.client.delete("/accounts/{target.id}/token").status() == 204
        holders[at].issuers = none
        for edit holder in holders {
          came_through = holder.issuers is some(issuers) and issuers.has(target.id)
          if came_through and holder.rank is :manager | :supervisor { holder.issuers = none }
        }
      }

      expect holders.map(each => is_signed_out(each.person))
        == holders.map(each => each.issuers is none)
      listed = json.decode<List<Account>>(admin().get("/accounts").json_at("items"))
      expect listed.map(account => json.encode(account.token_issuers))
        == holders.map(each => json.encode(each.issuers))
    }
  })
}

test "no token that's handed out during a dismissal outlasts it" {
  with_stadium(() => {
    Staff { mo, gus, .. } = hand_out_tokens()
    spares = [hire("max", :manager), hire("meg", :manager)]
    replies = simulate(only: [], () => tasks.map_index(3, i => {
      if i == 2 { return admin().delete("/accounts/{mo.id}/token") }
      [mo, gus][i].client.post("/accounts/{spares[i].id}/token", "")
    }))

    // Each spare has either kept the admin's token, or been given one that has now ended.
    expect replies[2].status() == 204
    for i, spare in spares {
      if replies[i].status() == 401 {
        expect not is_signed_out(spare)
      } else {
        expect scene.with_token("new", replies[i].text_at("token")).get("/places").status() == 401
      }
    }
  })
}

test "no manager can get a token for the admin's account" {
  with_server(() => {
    expect hire("max", :manager).client.post("/accounts/1/token", "").status() == 404
  })
}

test "a register belongs to a stand, and isn't a person who can be assigned" {
  with_stadium(() => {
    for body in [
      `{"name":"Till","access":"register"}`,
      `{"name":"Till in a kitchen","access":"register","stand_id":3}`,
      `{"name":"Ann","access":"worker","stand_id":1}`,
    ] {
      expect admin().post("/accounts", body).status() == 400
    }

    id = admin().post("/accounts", `{"name":"Till","access":"register","stand_id":1}`).int_at("id")
    job = samples.works(AccountId(id), north, :cashier, 0, 90)
    expect scene.record(admin(), job).text_at("code") == "no_such_worker"
  })
}

// Returns the statuses of a new assignment for `person`, a correction, a move and a clock-out.
fn edit_hours(editor: TestClient, person: Person) -> List<Int> {
  id = scene.assign(person, north, :cashier, 10, 90)
  correction = json.object().put("starts_at", minute(0)).put("reason", "came early").finish()
  [
    scene.record(editor, samples.works(AccountId(person.id), north, :cashier, 0, 90)),
    editor.post("/assignments/{id}/corrections", correction),
    scene.move(id, 60, by: editor),
    scene.clock_out(id, 30, by: editor),
  ].map(reply => Int(reply.status()))
}

const accepted: List<Int> = [201, 200, 201, 200]
const refused: List<Int> = [403, 404, 404, 404]

test "a manager can't record their own hours with a token that they took for a supervisor" {
  with_stadium(() => {
    (meg, sue) = (hire("meg", :manager), hire("sue", :supervisor))
    as_sue = with_new_token("meg as sue", meg.client, sue.id)
    expect edit_hours(as_sue, meg) == [403, 403, 404, 404]

    // Meg has never seen a token that Sue gets from the admin.
    expect edit_hours(with_new_token("sue", admin(), sue.id), meg) == [201, 403, 201, 200]
  })
}

test "nor can they by way of other managers' tokens, or an account that they made up" {
  with_stadium(() => {
    (meg, max, ann) = (hire("meg", :manager), hire("max", :manager), hire("ann", :worker))
    made_up = meg.client.post("/accounts", `{"name":"Mo","access":"manager"}`).int_at("id")

    var borrowed = meg.client
    for account in [max.id, made_up, made_up, max.id] {
      borrowed = with_new_token("meg as {account}", borrowed, account)
      expect edit_hours(borrowed, meg) == refused
      expect edit_hours(borrowed, ann) == accepted
    }
  })
}

test "a borrowed token doesn't lose its issuer while the admin is replacing it" {
  with_stadium(() => {
    (meg, sue) = (hire("meg", :manager), hire("sue", :supervisor))
    as_sue = with_new_token("meg as sue", meg.client, sue.id)
    job = samples.works(AccountId(meg.id), north, :cashier, 0, 90)
    replies = simulate(only: [], () => tasks.map_index(2, i => {
      if i == 0 { scene.record(as_sue, job) } else { admin().post("/accounts/{sue.id}/token", "") }
    }))

    // Meg's token is either refused for her own hours, or already replaced.
    expect replies[0].status() is 403 | 401 and replies[1].status() == 201
    expect test_db.rows("select id from assignment").is_empty()
  })
}

test "the history names whoever handed out the editor's token, even once that's replaced" {
  with_stadium(() => {
    (meg, sue, ann) = (hire("meg", :manager), hire("sue", :supervisor), hire("ann", :worker))
    job = samples.works(AccountId(ann.id), north, :cashier, 0, 90)
    id = scene.record(with_new_token("meg as sue", meg.client, sue.id), job).int_at("id")
    _ = with_new_token("sue", admin(), sue.id)

    versions = ann.client.get("/assignments/{id}/history")
    expect versions.int_at("items.0.recorded_by") == sue.id
    expect versions.json_at("items.0.token_issuers") == "[1,{meg.id}]"
  })
}

test "the admin can have no hours, since every token comes from them" {
  with_stadium(() => {
    job = samples.works(AccountId(1), north, :cashier, 0, 90)
    for editor in [admin(), hire("sue", :supervisor).client] {
      expect scene.record(editor, job).status() == 403
    }
  })
}

test "a token from before issuers were recorded counts as handed out by every manager" {
  first_release = scene.migrations_before("alter table account add token_issuers")
  rows: Sql = """
    insert into place (name, kind) values ('North', 'stand');
    insert into account (name, access, token_hash)
    values ('Meg', 'manager', null), ('Ann', 'worker', null), ('Sue', 'supervisor', sha256('old'))
    """

  test_db.run(server.main, first_release, inserts: [rows], () => {
    statuses = [2, 3].map(worker => {
      job = samples.works(AccountId(worker), north, :cashier, 0, 90)
      scene.record(scene.with_token("sue", "old"), job).status()
    })

    expect statuses == [403, 201]
  })
}
