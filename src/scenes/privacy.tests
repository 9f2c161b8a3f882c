// Who can see or change a student's file, by any route.
import server/access_test { Customer }
import server/scenarios { anonymous }
import server/test_db
import server/two_worlds
import ../main { with_server }
import ../planning/terms { Season }
import ./requests {
  add_person, add_student, bring_back, cancel, grade, put_course, put_group, registrar, retire,
  set_term,
}
import ./schools { open_school }

with main

test "advice is for the student and the staff alone" {
  with_server(() => {
    science = open_school()
    ann = add_student("ann", 3, ["THESIS"])
    (bo, ada) = (add_person("bo", :student).client, add_person("ada", :adviser).client)
    for below in ["earliest/THESIS", "plan", "if-failed/STATS"] {
      statuses = [ann.client, ada, registrar(), bo, science, anonymous()].map(client => {
        client.get("/students/{ann.id}/{below}").status()
      })

      expect statuses == [200, 200, 200, 404, 403, 401]
    }
  })
}

fn with_school(scene: fn()) {
  with_server(() => {
    _ = open_school()
    scene()
  })
}

fn set_up_student(name: Str) -> Customer {
  student = add_student(name, 3, ["THESIS"], passed: ["ALGEBRA"])
  department = add_person("science", :department).client
  for below in ["earliest/THESIS", "if-failed/THESIS"] { _ = student.get(below) }
  adviser = add_person("adviser", :adviser).client
  for when in ["summer", "winter"] { _ = student.set_limit(when, 0) }
  _ = student.delete_limit("winter")

  // The test copies these, to see that none of them changes a grade.
  _ = set_term(registrar(), "2027-spring")
  for code in ["X", "Y", "Z"] {
    _ = put_course(department, code, Season.all, [["LAB"], ["STATS"]])
  }

  _ = retire(department, "Z")
  _ = bring_back(department, "Z")
  _ = department.delete("/courses/Z")
  _ = put_group(department, "XY", ["X", "Y"])
  _ = department.delete("/groups/XY")
  _ = put_group(department, "XY", ["X", "Y"])

  _ = adviser.get("/courses/LAB/cancellations/2028-spring/delays")
  _ = adviser.get("/delays")
  Customer {
    people: [student.client],
    staff: [registrar(), department, adviser],
    never_changes: [
      ([department, adviser], "select * from grade"),
      ([department], "select * from student_limit"),
    ],
    staff_only: [
      "/accounts/*",
      "PUT /calendar",
      "PUT DELETE /courses/*",
      "PUT DELETE /groups/:name",
      "/students/:id/grades/:term/:code",
      "/courses/:code/cancellations/:term/delays",
      "/delays",
    ],
  }
}

// This finds each route by itself, and fails if one student can see or change another's file.
test "each route keeps students apart" {
  set_time_limit(5m)
  access_test.run(
    with_school,
    set_up_student,
    [
      :shared("GET /calendar"),
      :shared("GET /courses"),
      :shared("GET /courses/:code"),
      :shared("GET /groups/:name"),
    ],
    read_rows: test_db.rows,
  )
}

// A plan has no names in it, so the test above couldn't tell whose it is. This one runs the server
// with and without a pass and a limit, and fails if anyone else gets a different reply from any
// route. It tries each word of the scene in each input, so a larger school would make it much
// slower.
test "only a student and the staff can tell that the student has a grade or a limit" {
  set_time_limit(5m)
  two_worlds.run(with_server, worlds => {
    _ = set_term(registrar(), "2027-spring")
    math = add_person("math", :department).client
    _ = put_course(math, "A", [:fall])
    _ = cancel(math, "A", "2027-fall")
    (ann, bo) = (add_student("ann", 1, ["A"]), add_person("bo", :student))
    _ = worlds.secretly(owner: ann.client, outsiders: [bo.client, math], () => {
      _ = ann.set_limit("2027-fall", 0)
      grade(registrar(), ann.id, "A", "B+")
    })

    for outsider in [bo.client, math] {
      _ = outsider.delete("/courses/A")
      _ = outsider.delete("/students/{ann.id}/limits/2027-fall")
    }

    worlds.also_get([
      "/students/{ann.id}/earliest/A",
      "/students/{ann.id}/plan?target=A",
      "/students/{ann.id}/if-failed/A",
      "/courses/A/cancellations/2027-fall/delays",
      "/delays",
    ])
  })
}
