// Tokens, and who may call what.
import server/access_test { Customer }
import ../access { Role }
import ../main
import ./helpers {
  add_person, admin, brine, clean, farm, february, feed, haul, inflow, landfill, month, pipe_body,
  pond_body, post_record, storm, to_outlet, to_pond, with_plant, with_server, with_token,
}

with main

test "only an admin hands out tokens, and a new token ends the last one" {
  with_server(() => {
    ann = add_person("ann", "operator")
    expect ann.post("/accounts/2/token", "").status() == 403
    expect admin().post("/accounts/2/token", "").status() == 201
    expect ann.post("/accounts/2/token", "").status() == 401
  })
}

test "whichever account is given a new token, that works and its last one doesn't" {
  with_server(() => {
    holders = [admin()] + Role.all.map(role => add_person("an {role.name}", role.name))
    for at, holder in holders {
      reply = admin().post("/accounts/{at + 1}/token", "")
      is_replaced = reply.status() == 201
      expect is_replaced or at == 0
      expect holder.get("/site").status() == if is_replaced { 401 } else { 200 }
      if is_replaced {
        expect with_token("new {at}", reply.text_at("token")).get("/site").status() == 200
      }
    }
  })
}

test "the first admin's token is a setting, so a request can't replace it" {
  with_server(() => {
    reply = admin().post("/accounts/1/token", "")
    expect reply.status() == 409 and reply.text_at("code") == "token_is_a_setting"
    expect admin().get("/site").status() == 200
  })
}

// ## Roles

// The other scenes do nearly everything as the admin.
test "an operator may enter every kind of record, void one, read the reports and plan" {
  with_plant(() => {
    ann = add_person("ann", "operator")
    for (on_day, fields) in month + [(21, haul(brine, landfill, 1))] {
      expect post_record(ann, february(on_day), fields).status() == 201
    }

    expect ann.post("/records/1/void", `{"reason":"Wrong day"}`).status() == 204
    for path in ["/records", "/balance", "/losses", "/leaks"] {
      expect ann.get(path).status() == 200
    }

    expect ann.get("/balance?at={february(28)}").body
      == admin().get("/balance?at={february(28)}").body
    expect ann.post("/plan", storm(100, 24)).status() == 200
  })
}

fn set_up_team(name: Str) -> Customer {
  (operator, viewer) = (add_person(name, "operator"), add_person("{name} two", "environmental"))
  for on_day in 1..=3 {
    expect post_record(operator, february(on_day), inflow(feed, 1_000, 4_000)).status() == 201
  }

  for (path, body) in [
    ("/pipes", pipe_body(name, feed, to_outlet(farm), 1)),
    ("/pipes", pipe_body("{name} two", feed, to_pond(clean), 1)),
    ("/ponds", pond_body(name, [("1", 10_000), ("2", 30_000)])),
  ] {
    _ = admin().put("{path}/{admin().post(path, body).int_at("id")}", body)
  }

  _ = operator.post("/plan", storm(100, 24))
  _ = operator.get("/records?after={operator.get("/records?limit=1").text_at("next")}")
  Customer {
    people: [operator, viewer],
    staff: [admin()],
    staff_only: ["/accounts/*", "/ponds/*", "/outlets/*", "/pipes/*", "/plants/*"],
    refused: [(viewer, "POST /records/*")],
  }
}

test "each route refuses strangers and lower roles" {
  set_time_limit(5m)
  access_test.run(with_plant, set_up_team, [:shared("/*")])
}
