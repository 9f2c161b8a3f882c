// These tests run the real server beside an empty database, on a simulated network and clock.
import json
import keys { FakeKeys }
import server/db { Schema }
import server/scenarios { Reply, TestClient, anonymous, as_user }
import server/test_db

with scenarios

const admin_token: Str = "the admin's token for tests"

// The test database accepts any client, so its password is empty.
with Keys, KeyChecks =
  FakeKeys.with_keys([("DATABASE_URL", "".bytes), ("ADMIN_TOKEN", admin_token.bytes)])

fn with_server(scene: fn()) { test_db.run(main, database.Migrations.steps, scene) }

// ## Accounts

fn with_token(name: Str, token: Str) -> TestClient {
  as_user(name).with_header("authorization", "Bearer {token}")
}

fn registrar() -> TestClient { with_token("registrar", admin_token) }

data Person { id: Int, client: TestClient }

fn add_person(name: Str, role: Role) -> Person {
  var body = json.object().put("name", name).put("role", role)
  if role == :department { body = body.put("department", name) }
  id = registrar().post("/accounts", body.finish()).int_at("id")
  Person { id, client: with_token(name, new_token(registrar(), id).text_at("token")) }
}

fn new_token(client: TestClient, id: Int) -> Reply { client.post("/accounts/{id}/token", "") }

test "only a registrar hands out tokens, and a new token ends the last one" {
  with_server(() => {
    for role in [Role.student, :department, :adviser] {
      other = add_person(role.name, role)
      expect new_token(other.client, other.id).status() == 403
    }

    rae = add_person("rae", :registrar)
    expect new_token(anonymous(), rae.id).status() == 401
    expect new_token(rae.client, 999).status() == 404
    expect new_token(rae.client, rae.id).status() == 201
    expect new_token(rae.client, rae.id).status() == 401
  })
}

test "just a department's account names a department" {
  with_server(() => {
    for body in [
      `{"name":"a","role":"department"}`,
      `{"name":"a","role":"student","department":"CS"}`,
    ] {
      expect registrar().post("/accounts", body).status() == 400
    }
  })
}

// ## The calendar

fn set_term(client: TestClient, term: Str) -> Reply {
  client.put("/calendar", json.object().put("current_term", term).finish())
}

test "the registrar sets the current term" {
  with_server(() => {
    ann = add_person("ann", :student).client
    expect ann.get("/calendar").text_at("code") == "no_current_term"
    expect set_term(ann, "2027-spring").status() == 403
    expect set_term(registrar(), "2027-autumn").status() == 400
    for term in ["2027-spring", "2027-fall"] {
      expect set_term(registrar(), term).status() == 204
      expect ann.get("/calendar").text_at("current_term") == term
    }
  })
}
