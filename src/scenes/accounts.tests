// Tokens, and who may call what.
import ../access { Role }
import ../main
import ./helpers { add_person, admin, with_server, with_token }

with main

test "only an admin hands out tokens, and a new token ends the last one" {
  with_server(() => {
    ann = add_person("ann", "operator")
    expect ann.post("/accounts/2/token", "").status() == 403
    expect admin().post("/accounts/2/token", "").status() == 201
    expect ann.post("/accounts/2/token", "").status() == 401
  })
}

test "whichever account is given a new token, that works and its last one doesn't" {
  with_server(() => {
    holders = [admin()] + Role.all.map(role => add_person("an {role.name}", role.name))
    for at, holder in holders {
      reply = admin().post("/accounts/{at + 1}/token", "")
      is_replaced = reply.status() == 201
      expect is_replaced or at == 0
      expect holder.get("/site").status() == if is_replaced { 401 } else { 200 }
      if is_replaced {
        expect with_token("new {at}", reply.text_at("token")).get("/site").status() == 200
      }
    }
  })
}

test "the first admin's token is a setting, so a request can't replace it" {
  with_server(() => {
    reply = admin().post("/accounts/1/token", "")
    expect reply.status() == 409 and reply.text_at("code") == "token_is_a_setting"
    expect admin().get("/site").status() == 200
  })
}
