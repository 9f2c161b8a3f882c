// A route that takes a query refuses a name that it doesn't know.
import random
import server/scenarios { Reply, TestClient, anonymous }
import ../main { with_server }
import ../planning/cases
import ./requests { add_person, add_student }
import ./schools { open_academy }

with main

fn is_unknown(reply: Reply, name: Str) -> Bool {
  reply.status() == 400
    and reply.text_at("code") == "unknown_name"
    and reply.text_at("field") == name
}

test "a misspelled query is refused, and not taken for no query" {
  with_server(() => {
    _ = open_academy(["PROG", "ML", "DATA"])
    (bo, ada) = (add_student("bo", 2, ["PROG"]), add_person("ada", :adviser).client)
    expect is_unknown(bo.get("plan?targets=ML"), "targets")
    expect is_unknown(bo.get("if-failed/PROG?target=ML&targets=DATA"), "targets")
    expect is_unknown(bo.get("plan?target[]=ML"), "target[]")
    for path in ["/courses", "/students", "/delays", "/courses/ML/cancellations/2028-fall/delays"] {
      expect is_unknown(ada.get("{path}?limt=1"), "limt")
    }

    expect bo.client.get("/delays?limt=1").status() == 403
    expect anonymous().get("/delays?limt=1").status() == 401
    expect bo.get("plan?target=ML").status() == 200
  })
}

test "an unknown name is refused before the student or the course is looked up" {
  with_server(() => {
    _ = open_academy(["X"])
    (ann, bo) = (add_person("ann", :student), add_student("bo", 4, ["X"]))
    ada = add_person("ada", :adviser).client
    for (client, path) in [
      (ada, "/students/999/plan"),
      (bo.client, "/students/{ann.id}/plan"),
      (bo.client, "/students/{bo.id}/if-failed/NOPE"),
    ] {
      expect client.get(path).status() == 404
      expect is_unknown(client.get("{path}?targets=X"), "targets")
    }
  })
}

// Such as %74%61.
fn escaped(name: Str) -> Text { name.bytes.map(byte => "%{Int(byte).hex(2)}").join("") }

// It lists today's routes that take a query, so a new one has to be added to it.
test "a query is refused for its first unknown name, whatever else it has, and for no other name" {
  set_time_limit(120s)
  var rng = random.new(1)
  with_server(() => {
    academy = open_academy(["A"])
    (ann, ada) = (add_student("ann", 4, ["A"]), add_person("ada", :adviser).client)
    asking: List<(Text, Text)> = [("target", "A")]
    paging: List<(Text, Text)> = [("limit", "1"), ("after", "0")]
    listing: List<(Text, Text)> = [("limit", "1"), ("after", "")]
    routes: List<(Text, List<(Text, Text)>, TestClient?)> = [
      ("/students/{ann.id}/plan", asking, academy),
      ("/students/{ann.id}/if-failed/A", asking, academy),
      ("/courses", listing, none),
      ("/students", listing, academy),
      ("/delays", paging, ann.client),
      ("/courses/A/cancellations/2028-fall/delays", paging, ann.client),
    ]
    names: List<Text> = [
      "target", "limit", "after", "targets", "Limit", "limit[]", "after ", "id", "a&b=", "é",
    ]
    for (path, taken, forbidden) in routes {
      for _ in 0..25 {
        sent = cases.some_of(edit rng, names, rng.below(3))
          + cases.some_of(edit rng, taken.map(each => each.0), rng.below(2))
        in_order = cases.some_of(edit rng, Set.of(sent).keys(), sent.size)
        unknown = in_order.first_where(name => not taken.any(each => each.0 == name))
        query = in_order.map(name => {
          value = taken.first_where(each => each.0 == name)?.1 else "1"
          is_bad = unknown is not none and rng.below(3) == 0
          "{escaped(name)}={if is_bad { "bad" } else { value[..] }}"
        })

        target = "{path}?{query.join("&")}"
        reply = ada.get(target)
        expect if unknown is some(name) { is_unknown(reply, name) } else { reply.status() == 200 }
        expect anonymous().get(target).status() == 401
        if forbidden is some(client) { expect client.get(target).status() == 403 }
      }
    }

    // A route that takes no query still ignores one.
    expect ann.get("earliest/A?target=B").status() == 200
  })
}
