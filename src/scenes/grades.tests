// Recording, reading and deleting grades.
import tasks
import server/test_db
import ../main { with_server }
import ./requests { add_person, grade, put_course, put_group, registrar, set_term }
import ./schools { open_academy }

with main

test "only the registrar records grades, and other students can't see them" {
  with_server(() => {
    _ = set_term(registrar(), "2027-spring")
    math = add_person("math", :department).client
    _ = put_course(math, "A", [:fall])
    (ann, ada) = (add_person("ann", :student), add_person("ada", :adviser).client)
    path = "/students/{ann.id}/grades"
    expect grade(registrar(), ann.id, "A", "F", "2026-fall").status() == 204
    for letter in ["IP", "B+"] {
      expect grade(registrar(), ann.id, "A", letter).status() == 204
    }

    for other in [ann.client, ada, math] {
      expect grade(other, ann.id, "A", "A+").status() == 403
      expect other.delete("{path}/2026-fall/A").status() == 403
    }

    expect grade(registrar(), ann.id, "A", "E").status() == 400
    expect grade(registrar(), ann.id, "X", "A").status() == 404
    expect grade(registrar(), 999, "A", "A").status() == 404
    expect ann.client.get(path).body
      == `{"grades":[{"course":"A","term":"2026-fall","grade":"F"},`
        + `{"course":"A","term":"2027-spring","grade":"B+"}]}`
    expect add_person("bo", :student).client.get(path).status() == 404
    expect math.get(path).status() == 403 and math.delete("/courses/A").status() == 409

    expect registrar().delete("{path}/2026-fall/A").status() == 204
    expect ada.get(path).int_at("grades.size") == 1
  })
}

test "deleting a grade again under the same idempotency key gets the first reply" {
  with_server(() => {
    _ = open_academy(["X"])
    ann = add_person("ann", :student)
    expect grade(registrar(), ann.id, "X", "B", "2027-fall").status() == 204
    for (key, status) in [("first", 204), ("first", 204), ("second", 404)] {
      keyed = registrar().with_header("idempotency-key", key)
      expect keyed.delete("/students/{ann.id}/grades/2027-fall/X").status() == status
    }
  })
}

test "deleting a course or a group leaves its grades alone, and doesn't say whose they are" {
  with_server(() => {
    _ = set_term(registrar(), "2027-spring")
    math = add_person("math", :department).client
    for code in ["A", "B"] { _ = put_course(math, code, [:fall]) }
    _ = put_group(math, "G", ["A", "B"])
    _ = grade(registrar(), add_person("ann", :student).id, "A", each("A", "F"))
    before = test_db.rows("select * from grade")

    expect math.delete("/groups/G").status() == 204 and math.delete("/courses/B").status() == 204
    expect math.delete("/courses/A").body
      == `{"error":"a link to another record doesn't allow this change"}`
    expect test_db.rows("select * from grade") == before
  })
}

test "no grade is in a future term, even if the calendar goes back at the same time" {
  with_server(() => {
    _ = set_term(registrar(), "2027-spring")
    _ = put_course(add_person("math", :department).client, "A", [:fall])
    ann = add_person("ann", :student)
    expect grade(registrar(), ann.id, "A", "A", "2027-summer").text_at("code") == "future_term"
    statuses = simulate(only: [], () => tasks.map_index(2, i => {
      reply = if i == 0 {
        grade(registrar(), ann.id, "A", "A")
      } else {
        set_term(registrar(), "2026-fall")
      }

      reply.status()
    }))

    expect statuses.sorted() == [204, 409]
  })
}
