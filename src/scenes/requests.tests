// The people in a scene, and the requests that they send.
import json
import server/scenarios { Reply, TestClient, as_user }
import ../access { Role }
import ../main { admin_token }
import ../planning/courses { Choice, Code }
import ../planning/terms { Season }

// ## Accounts

pub fn with_token(name: Str, token: Str) -> TestClient {
  as_user(name).with_header("authorization", "Bearer {token}")
}

pub fn registrar() -> TestClient { with_token("registrar", admin_token) }

pub data Person { id: Int, name: Text, client: TestClient }

pub fn add_person(name: Str, role: Role) -> Person {
  var body = json.object().put("name", name).put("role", role)
  if role == :department { body = body.put("department", name) }
  id = registrar().post("/accounts", body.finish()).int_at("id")
  Person { id, name, client: with_token(name, new_token(registrar(), id).text_at("token")) }
}

pub fn add_student(name: Str, limit: Int, targets: List<Text>, passed: List<Text> = []) -> Person {
  student = add_person(name, :student)
  _ = set_goals(student.client, student.id, limit, targets)
  for code in passed { _ = grade(registrar(), student.id, code, "A") }
  student
}

pub fn new_token(client: TestClient, id: Int) -> Reply { client.post("/accounts/{id}/token", "") }

// ## The calendar and the curriculum

pub fn set_term(client: TestClient, term: Str) -> Reply {
  client.put("/calendar", json.object().put("current_term", term).finish())
}

pub fn put_course(
  client: TestClient,
  code: Str,
  seasons: List<Season>,
  needs: List<Choice> = [],
) -> Reply {
  body = json.object().put("title", "On {code}").put("seasons", seasons).put("prerequisites", needs)
  client.put("/courses/{code}", body.finish())
}

pub fn put_group(client: TestClient, name: Str, codes: List<Text>) -> Reply {
  client.put("/groups/{name}", json.object().put("courses", codes).finish())
}

pub fn retire(client: TestClient, code: Str) -> Reply {
  client.put("/courses/{code}/retirement", "")
}

pub fn bring_back(client: TestClient, code: Str) -> Reply {
  client.delete("/courses/{code}/retirement")
}

pub fn is_retired(code: Str) -> Bool {
  json.decode<Bool>(registrar().get("/courses/{code}").json_at("is_retired"))
}

pub fn cancel(client: TestClient, code: Str, term: Str) -> Reply {
  client.put("/courses/{code}/cancellations/{term}", "")
}

pub fn restore(client: TestClient, code: Str, term: Str) -> Reply {
  client.delete("/courses/{code}/cancellations/{term}")
}

// ## A student's file

pub fn set_goals(client: TestClient, id: Int, limit: Int, targets: List<Text>) -> Reply {
  body = json.object().put("course_limit", limit).put("targets", targets)
  client.put("/students/{id}", body.finish())
}

pub fn set_limit(client: TestClient, id: Int, when: Str, limit: Int) -> Reply {
  client.put("/students/{id}/limits/{when}", json.object().put("course_limit", limit).finish())
}

pub fn Person.set_limit(self, when: Str, limit: Int) -> Reply {
  set_limit(@client, @id, when, limit)
}

pub fn Person.delete_limit(self, when: Str) -> Reply {
  @client.delete("/students/{@id}/limits/{when}")
}

pub fn Person.limits(self) -> Text { @client.get("/students/{@id}").json_at("limits") }

pub fn grade(
  client: TestClient,
  id: Int,
  code: Str,
  letter: Str,
  term: Str = "2027-spring",
) -> Reply {
  client.put("/students/{id}/grades/{term}/{code}", json.object().put("grade", letter).finish())
}

pub fn Person.get(self, below: Str) -> Reply { @client.get("/students/{@id}/{below}") }

pub fn Person.plan_for(self, targets: [Code]) -> Reply {
  @get("plan?{targets.map(code => "target={code}").join("&")}")
}
