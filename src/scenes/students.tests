// A student's goals, and their limits for seasons and terms.
import tasks
import server/scenarios { anonymous }
import ../main { with_server }
import ./replies { is_refused }
import ./requests {
  add_person, add_student, grade, put_course, registrar, set_goals, set_limit, set_term,
}
import ./schools { open_academy, open_institute, open_school }

with main

test "a student's goals are theirs and the staff's to see and set" {
  with_server(() => {
    math = add_person("math", :department).client
    for code in ["A", "B"] { _ = put_course(math, code, [:fall]) }
    (ann, bo) = (add_person("ann", :student), add_person("bo", :student))
    ada = add_person("ada", :adviser)
    path = "/students/{ann.id}"
    expect ann.client.get(path).int_at("course_limit") == 4

    expect set_goals(ann.client, ann.id, 2, ["B", "A", "B"]).status() == 204
    expect ada.client.get(path).json_at("targets") == `["A","B"]`
    expect set_goals(ada.client, ann.id, 3, ["B"]).status() == 204
    expect set_goals(bo.client, ann.id, 1, []).status() == 404
    expect set_goals(math, ann.id, 1, []).status() == 403
    expect set_goals(ada.client, ada.id, 1, []).status() == 404
    expect bo.client.get(path).status() == 404 and math.get(path).status() == 403

    for limit in [0, 21] {
      expect set_goals(ann.client, ann.id, limit, []).status() == 400
    }

    expect is_refused(set_goals(ann.client, ann.id, 1, ["X"]), "unknown_course", ["X"])
    expect ann.client.get(path).body
      == `{"id":3,"name":"ann","course_limit":3,"targets":["B"],"limits":{}}`
    expect ada.client.get("/students").int_at("items.size") == 2
    expect bo.client.get("/students").int_at("items.size") == 1
  })
}

// ## Limits for seasons and terms

test "a limit is replaced and listed, and a term's is hidden once the term has begun" {
  with_server(() => {
    (ann, bo) = (add_person("ann", :student), add_person("bo", :student))
    expect ann.set_limit("2027-fall", 1).text_at("code") == "no_current_term"
    for limit in [0, 20] { expect ann.set_limit("fall", limit).status() == 204 }
    expect ann.limits() == `{"fall":20}`

    _ = set_term(registrar(), "2027-spring")
    for term in ["2028-winter", "2027-fall"] {
      expect set_limit(registrar(), ann.id, term, 1).status() == 204
    }

    expect set_limit(registrar(), 999, "fall", 1).status() == 404
    expect bo.delete_limit("fall").status() == 404
    expect set_limit(bo.client, ann.id, "2027-spring", 1).status() == 404
    listed = registrar().get("/students")
    expect listed.json_at("items.0.limits") == `{"fall":20,"2027-fall":1,"2028-winter":1}`
    expect listed.json_at("items.1.limits") == "\{}"

    _ = set_term(registrar(), "2028-winter")
    expect ann.limits() == `{"fall":20}` and ann.delete_limit("2027-fall").status() == 204
    _ = set_term(registrar(), "2027-spring")
    expect ann.limits() == `{"fall":20,"2028-winter":1}`
  })
}

test "a term's limit counts again if the current term is moved back" {
  with_server(() => {
    _ = open_academy(["X"])
    bo = add_student("bo", 4, ["X"])
    _ = bo.set_limit("2028-spring", 0)
    expect bo.get("plan").text_at("finishes") == "2028-fall"
    _ = set_term(registrar(), "2028-fall")
    expect bo.limits() == "\{}" and bo.get("plan").text_at("finishes") == "2029-spring"
    _ = set_term(registrar(), "2027-fall")
    expect bo.get("plan").text_at("finishes") == "2028-fall"
  })
}

test "deleting a limit runs again, even under the same idempotency key" {
  with_server(() => {
    _ = set_term(registrar(), "2027-fall")
    bo = add_person("bo", :student)
    _ = bo.set_limit("2028-spring", 0)
    keyed = bo.client.with_header("idempotency-key", "once")
    for status in [204, 404] {
      expect keyed.delete("/students/{bo.id}/limits/2028-spring").status() == status
    }
  })
}

test "a student's limits outlast a change of their goals, until they're deleted" {
  with_server(() => {
    _ = open_institute()
    (ann, ada) = (add_student("ann", 4, ["ALGO"]), add_person("ada", :adviser).client)
    expect ann.limits() == "\{}"
    _ = ann.set_limit("summer", 0)
    _ = set_limit(ada, ann.id, "2028-summer", 1)
    expect set_goals(ann.client, ann.id, 4, ["ALGO"]).status() == 204
    expect ann.limits() == `{"summer":0,"2028-summer":1}`
    for status in [204, 404] { expect ann.delete_limit("2028-summer").status() == status }
  })
}

test "a limit is 0 to 20, for a season or an upcoming term, and not for others to change" {
  with_server(() => {
    institute = open_institute()
    (ann, ed) = (add_person("ann", :student), add_student("ed", 4, ["DIG"]))
    for limit in [21, -1] { expect ed.set_limit("summer", limit).status() == 400 }
    expect ed.set_limit("autumn", 1).status() == 404 and ed.delete_limit("autumn").status() == 404
    for term in ["2027-fall", "2038-winter"] {
      refusal = ed.set_limit(term, 1)
      expect refusal.status() == 409 and refusal.text_at("code") == "not_upcoming"
    }

    expect ed.set_limit("2037-fall", 3).status() == 204
    for (client, status) in [(ann.client, 404), (institute, 403), (anonymous(), 401)] {
      expect set_limit(client, ed.id, "2037-fall", 1).status() == status
      expect client.delete("/students/{ed.id}/limits/2037-fall").status() == status
    }

    expect ed.limits() == `{"2037-fall":3}`
  })
}

test "a student's terms off don't stop an edit of their target, or a grade in such a term" {
  with_server(() => {
    institute = open_institute()
    di = add_student("di", 4, ["DIG"])
    _ = di.set_limit("summer", 0)
    _ = set_term(registrar(), "2028-summer")
    retitled = `{"title":"Digging","seasons":["summer"],"prerequisites":[]}`
    expect institute.put("/courses/DIG", retitled).status() == 204
    expect grade(registrar(), di.id, "REEF", "A", "2028-summer").status() == 204
  })
}

test "a student and an adviser can change the student's limits at once" {
  with_server(() => {
    _ = open_school()
    (ann, ada) = (add_person("ann", :student), add_person("ada", :adviser).client)
    statuses = simulate(only: [], () => tasks.map_index(4, i => {
      reply = match i {
        0 => ann.set_limit("summer", 0)
        1 => set_limit(ada, ann.id, "summer", 1)
        2 => set_limit(ada, ann.id, "2028-summer", 2)
        else => set_goals(ann.client, ann.id, 3, ["LAB"])
      }

      reply.status()
    }))

    expect statuses == [204, 204, 204, 204]
    expect ann.limits() is `{"summer":0,"2028-summer":2}` | `{"summer":1,"2028-summer":2}`
  })
}
