// Adding accounts, and signing in with their tokens.
import random
import sql
import server/scenarios { anonymous, kill, start }
import ../access { Role }
import ../main { admin_token, with_rows, with_server }
import ./requests { add_person, new_token, registrar, with_token }

with main

test "just a department's account names a department" {
  with_server(() => {
    for body in [
      `{"name":"a","role":"department"}`,
      `{"name":"a","role":"student","department":"CS"}`,
    ] {
      expect registrar().post("/accounts", body).status() == 400
    }
  })
}

test "a registrar's retry under the same idempotency key adds one account" {
  with_server(() => {
    keyed = registrar().with_header("idempotency-key", "ann")
    for _ in 0..2 {
      expect keyed.post("/accounts", `{"name":"ann","role":"student"}`).body == `{"id":2}`
    }
  })
}

test "only a registrar hands out tokens, and a new token ends the last one" {
  with_server(() => {
    for role in [Role.student, :department, :adviser] {
      other = add_person(role.name, role)
      expect new_token(other.client, other.id).status() == 403
    }

    rae = add_person("rae", :registrar)
    expect new_token(anonymous(), rae.id).status() == 401
    expect new_token(rae.client, 999).status() == 404
    expect new_token(rae.client, rae.id).status() == 201
    expect new_token(rae.client, rae.id).status() == 401
  })
}

test "the first registrar can't be issued a token, since that wouldn't end ADMIN_TOKEN" {
  with_server(() => {
    reply = new_token(add_person("rae", :registrar).client, 1)
    expect reply.status() == 409 and reply.text_at("code") == "admin_token"
  })
}

test "a token that's already stored for the first registrar doesn't sign in" {
  stored: Sql = """
    insert into account (name, role) values ('rae', 'registrar');
    update account set token_hash = sha256(convert_to('the token of ' || name, 'utf8'))
    """
  with_rows(stored, () => {
    expect with_token("rae", "the token of rae").get("/courses").status() == 200
    expect with_token("admin", "the token of admin").get("/courses").status() == 401
  })
}

// It has the first registrar, whose token is a setting, and an account of each role.
test "however tokens are replaced, just the newest of each account's signs in" {
  var rng = random.new(each(0..8))
  with_server(() => {
    var given: List<List<Text>> = [[admin_token]]  // Each account's tokens, from the oldest on.
    for role in Role.all {
      _ = add_person(role.name, role)
      given.push([])
    }

    for step in 0..12 {
      if rng.below(4) == 0 {
        setting = "the admin's token since step {step}"
        kill()
        Keys.put("ADMIN_TOKEN", setting.bytes)
        start([])
        given[0].push(setting)
      } else {
        at = rng.below(given.size)
        reply = new_token(with_token("admin", given[0][given[0].size - 1]), at + 1)
        expect reply.status() == 201 or at == 0
        if reply.status() == 201 { given[at].push(reply.text_at("token")) }
      }

      for tokens in given {
        for token in tokens {
          expect with_token("anyone", token).get("/courses").status()
            == if token == tokens.last() { 200 } else { 401 }
        }
      }
    }
  })
}
