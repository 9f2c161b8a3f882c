// These tests run the real server beside an empty database, on a simulated network and clock.
import random
import sql
import server/access_test { Customer }
import server/db { Schema }
import server/scenarios { Reply, TestClient, anonymous }
import server/test_db
import server/two_worlds
import ./planning/model
import ./planning/terms { Season }
import ./scenes/requests {
  add_person, add_student, bring_back, cancel, grade, put_course, put_group, registrar, retire,
  set_goals, set_term,
}
import ./scenes/schools { open_academy, open_school }

with main

pub fn with_server(scene: fn()) { test_db.run(main, database.Migrations.steps, scene) }

// The database begins as the first `step_count` migrations left it, with these rows.
pub fn with_old_database(step_count: Size, rows: Sql, scene: fn()) {
  test_db.run(main, database.Migrations.steps[..step_count], inserts: [rows], scene)
}

// The database already has these rows.
pub fn with_rows(rows: Sql, scene: fn()) {
  test_db.run(main, database.Migrations.steps, inserts: [rows], scene)
}

// ## Students

// Each table's name and its number of rows, including the library's own tables.
fn table_sizes() -> List<List<Text?>> {
  test_db.rows("""
    select tablename, query_to_xml('select count(*) from ' || tablename, false, true, '')::text
    from pg_tables where schemaname = 'public' order by tablename
    """)
}

test "a student can't fill the database by setting their goals under new idempotency keys" {
  with_server(() => {
    ann = add_person("ann", :student)
    before = table_sizes()
    for key in 0..5 {
      client = ann.client.with_header("idempotency-key", "key-{key}")
      expect set_goals(client, ann.id, 3, []).status() == 204
    }

    expect table_sizes() == before
  })
}

test "a group, a course and a student's goals each take their limit and no more" {
  set_time_limit(120s)
  with_server(() => {
    _ = set_term(registrar(), "2027-spring")
    math = add_person("math", :department).client
    codes = List.filled_by(51, at => "C{at}")
    for code in codes { _ = put_course(math, code, [:fall]) }

    expect put_course(math, "END", [:fall], [codes]).status() == 400
    expect put_course(math, "END", [:fall], [codes.first_items(50)]).status() == 204
    expect put_group(math, "G", codes.first_items(21)).status() == 400
    expect put_group(math, "G", codes.first_items(20)).status() == 204

    ann = add_person("ann", :student)
    expect set_goals(ann.client, ann.id, 19, List.filled(101, codes[0])).status() == 400
    expect set_goals(ann.client, ann.id, 19, List.filled(100, codes[0])).status() == 204
    expect ann.get("plan").text_at("code") == "over_limit"

    // The largest group fits in the highest limit, so someone can take it.
    expect set_goals(ann.client, ann.id, 20, ["C0"]).status() == 204
    expect ann.get("plan").int_at("terms.0.courses.size") == 20
  })
}

// ## Advice

test "advice is for the student and the staff alone" {
  with_server(() => {
    science = open_school()
    ann = add_student("ann", 3, ["THESIS"])
    (bo, ada) = (add_person("bo", :student).client, add_person("ada", :adviser).client)
    for below in ["earliest/THESIS", "plan", "if-failed/STATS"] {
      statuses = [ann.client, ada, registrar(), bo, science, anonymous()].map(client => {
        client.get("/students/{ann.id}/{below}").status()
      })

      expect statuses == [200, 200, 200, 404, 403, 401]
    }
  })
}

// ## Queries

fn is_unknown(reply: Reply, name: Str) -> Bool {
  reply.status() == 400
    and reply.text_at("code") == "unknown_name"
    and reply.text_at("field") == name
}

test "a misspelled query is refused, and not taken for no query" {
  with_server(() => {
    _ = open_academy(["PROG", "ML", "DATA"])
    (bo, ada) = (add_student("bo", 2, ["PROG"]), add_person("ada", :adviser).client)
    expect is_unknown(bo.get("plan?targets=ML"), "targets")
    expect is_unknown(bo.get("if-failed/PROG?target=ML&targets=DATA"), "targets")
    expect is_unknown(bo.get("plan?target[]=ML"), "target[]")
    for path in ["/courses", "/students", "/delays", "/courses/ML/cancellations/2028-fall/delays"] {
      expect is_unknown(ada.get("{path}?limt=1"), "limt")
    }

    expect bo.client.get("/delays?limt=1").status() == 403
    expect anonymous().get("/delays?limt=1").status() == 401
    expect bo.get("plan?target=ML").status() == 200
  })
}

// Such as %74%61.
fn escaped(name: Str) -> Text { name.bytes.map(byte => "%{Int(byte).hex(2)}").join("") }

// It lists today's routes that take a query, so a new one has to be added to it.
test "a query is refused for its first unknown name, whatever else it has, and for no other name" {
  set_time_limit(120s)
  var rng = random.new(1)
  with_server(() => {
    academy = open_academy(["A"])
    (ann, ada) = (add_student("ann", 4, ["A"]), add_person("ada", :adviser).client)
    asking: List<(Text, Text)> = [("target", "A")]
    paging: List<(Text, Text)> = [("limit", "1"), ("after", "0")]
    listing: List<(Text, Text)> = [("limit", "1"), ("after", "")]
    routes: List<(Text, List<(Text, Text)>, TestClient?)> = [
      ("/students/{ann.id}/plan", asking, academy),
      ("/students/{ann.id}/if-failed/A", asking, academy),
      ("/courses", listing, none),
      ("/students", listing, academy),
      ("/delays", paging, ann.client),
      ("/courses/A/cancellations/2028-fall/delays", paging, ann.client),
    ]
    names: List<Text> = [
      "target", "limit", "after", "targets", "Limit", "limit[]", "after ", "id", "a&b=", "é",
    ]
    for (path, taken, forbidden) in routes {
      for _ in 0..25 {
        sent = model.some_of(edit rng, names, rng.below(3))
          + model.some_of(edit rng, taken.map(each => each.0), rng.below(2))
        in_order = model.some_of(edit rng, Set.of(sent).keys(), sent.size)
        unknown = in_order.first_where(name => not taken.any(each => each.0 == name))
        query = in_order.map(name => {
          value = taken.first_where(each => each.0 == name)?.1 else "1"
          is_bad = unknown is not none and rng.below(3) == 0
          "{escaped(name)}={if is_bad { "bad" } else { value[..] }}"
        })

        target = "{path}?{query.join("&")}"
        reply = ada.get(target)
        expect if unknown is some(name) { is_unknown(reply, name) } else { reply.status() == 200 }
        expect anonymous().get(target).status() == 401
        if forbidden is some(client) { expect client.get(target).status() == 403 }
      }
    }

    // A route that takes no query still ignores one.
    expect ann.get("earliest/A?target=B").status() == 200
  })
}

// ## The whole server

// What they can store is then bounded by the limits on courses and targets.
test "a write that's undone leaves no row behind, unless it's the registrar's" {
  role = each(Role.all.filter(role => role != :registrar))
  with_server(() => {
    science = open_school()
    ann = add_person("ann", :student)
    client = if role == :student {
      ann.client
    } else if role == :department {
      science
    } else {
      add_person(role.name, role).client
    }

    before = table_sizes()
    writes: List<(Text, Text?)> = [
      ("/students/{ann.id}", `{"course_limit":3,"targets":["LAB"]}`),
      ("/students/{ann.id}", `{"course_limit":3,"targets":[]}`),
      ("/students/{ann.id}/limits/2027-fall", `{"course_limit":0}`),
      ("/students/{ann.id}/limits/2027-fall", none),
      ("/courses/X", `{"title":"X","seasons":["fall"],"prerequisites":[["LAB"]]}`),
      ("/groups/G", `{"courses":["X","CALCULUS"]}`),
      ("/courses/X/cancellations/2027-fall", ""),
      ("/courses/X/cancellations/2027-fall", none),
      ("/groups/G", none),
      ("/courses/X/retirement", ""),
      ("/courses/X/retirement", none),
      ("/courses/X", none),
    ]
    for at, (path, body) in writes {
      keyed = client.with_header("idempotency-key", "key-{at}")
      reply = if body is some(sent) { keyed.put(path, sent) } else { keyed.delete(path) }
      may_write = path.starts_with("/students") == (role != :department)
      expect reply.status() == if may_write { 204 } else { 403 }
    }

    expect table_sizes() == before
  })
}

fn with_school(scene: fn()) {
  with_server(() => {
    _ = open_school()
    scene()
  })
}

fn set_up_student(name: Str) -> Customer {
  student = add_student(name, 3, ["THESIS"], passed: ["ALGEBRA"])
  department = add_person("science", :department).client
  for below in ["earliest/THESIS", "if-failed/THESIS"] { _ = student.get(below) }
  adviser = add_person("adviser", :adviser).client
  for when in ["summer", "winter"] { _ = student.set_limit(when, 0) }
  _ = student.delete_limit("winter")

  // The test copies these, to see that none of them changes a grade.
  _ = set_term(registrar(), "2027-spring")
  for code in ["X", "Y", "Z"] {
    _ = put_course(department, code, Season.all, [["LAB"], ["STATS"]])
  }

  _ = retire(department, "Z")
  _ = bring_back(department, "Z")
  _ = department.delete("/courses/Z")
  _ = put_group(department, "XY", ["X", "Y"])
  _ = department.delete("/groups/XY")
  _ = put_group(department, "XY", ["X", "Y"])

  _ = adviser.get("/courses/LAB/cancellations/2028-spring/delays")
  _ = adviser.get("/delays")
  Customer {
    people: [student.client],
    staff: [registrar(), department, adviser],
    never_changes: [
      ([department, adviser], "select * from grade"),
      ([department], "select * from student_limit"),
    ],
    staff_only: [
      "/accounts/*",
      "PUT /calendar",
      "PUT DELETE /courses/*",
      "PUT DELETE /groups/:name",
      "/students/:id/grades/:term/:code",
      "/courses/:code/cancellations/:term/delays",
      "/delays",
    ],
  }
}

// This finds each route by itself, and fails if one student can see or change another's file.
test "each route keeps students apart" {
  set_time_limit(5m)
  access_test.run(
    with_school,
    set_up_student,
    [
      :shared("GET /calendar"),
      :shared("GET /courses"),
      :shared("GET /courses/:code"),
      :shared("GET /groups/:name"),
    ],
    read_rows: test_db.rows,
  )
}

// A plan has no names in it, so the test above couldn't tell whose it is. This one runs the server
// with and without a pass and a limit, and fails if anyone else gets a different reply from any
// route. It tries each word of the scene in each input, so a larger school would make it much
// slower.
test "only a student and the staff can tell that the student has a grade or a limit" {
  set_time_limit(5m)
  two_worlds.run(with_server, worlds => {
    _ = set_term(registrar(), "2027-spring")
    math = add_person("math", :department).client
    _ = put_course(math, "A", [:fall])
    _ = cancel(math, "A", "2027-fall")
    (ann, bo) = (add_student("ann", 1, ["A"]), add_person("bo", :student))
    _ = worlds.secretly(owner: ann.client, outsiders: [bo.client, math], () => {
      _ = ann.set_limit("2027-fall", 0)
      grade(registrar(), ann.id, "A", "B+")
    })

    for outsider in [bo.client, math] {
      _ = outsider.delete("/courses/A")
      _ = outsider.delete("/students/{ann.id}/limits/2027-fall")
    }

    worlds.also_get([
      "/students/{ann.id}/earliest/A",
      "/students/{ann.id}/plan?target=A",
      "/students/{ann.id}/if-failed/A",
      "/courses/A/cancellations/2027-fall/delays",
      "/delays",
    ])
  })
}
