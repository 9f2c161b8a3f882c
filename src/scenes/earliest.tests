// GET /students/:id/earliest/:code
import ../main { with_server }
import ../planning/courses { Catalog, Code }
import ./drawn_schools { Enrolled, school_count, with_random_school }
import ./replies { plan_in, term_at }
import ./requests { add_person, add_student, cancel, grade, registrar, set_term }
import ./schools { open_institute, open_school }

with main

test "the earliest term follows a student's grades" {
  with_server(() => {
    _ = open_school()
    ann = add_person("ann", :student)
    expect ann.get("earliest/THESIS").body
      == `{"course":"THESIS","status":"to_take","term":"2028-fall"}`
    expect ann.get("earliest/CHEM").text_at("term") == "2028-spring"
    expect ann.get("earliest/MAGIC").status() == 404

    for letter in ["A+", "D-", "P", "IP"] {
      _ = grade(registrar(), ann.id, "ALGEBRA", letter)
      expect ann.get("earliest/CALCULUS").text_at("term") == "2027-fall"
    }

    expect ann.get("earliest/ALGEBRA").text_at("status") == "in_progress"
    for letter in ["F", "W"] {
      _ = grade(registrar(), ann.id, "ALGEBRA", letter)
      expect ann.get("earliest/CALCULUS").text_at("term") == "2028-fall"
    }

    // A pass stands, whatever became of a later attempt.
    _ = grade(registrar(), ann.id, "ALGEBRA", "D", "2026-fall")
    expect ann.get("earliest/ALGEBRA").body == `{"course":"ALGEBRA","status":"passed","term":null}`
    _ = set_term(registrar(), "2027-fall")
    expect ann.get("earliest/CALCULUS").text_at("term") == "2028-fall"
  })
}

test "a term off puts back the earliest terms, and the plan with them" {
  with_server(() => {
    _ = open_institute()
    bo = add_student("bo", 4, ["ALGO"])
    expect bo.get("earliest/ALGO").text_at("term") == "2028-fall"
    _ = bo.set_limit("2028-spring", 0)
    expect bo.get("earliest/CS1").text_at("term") == "2028-summer"
    expect bo.get("earliest/ALGO").text_at("term") == "2029-fall"
    expect plan_in(bo.get("plan")).shortest().ends_with("2029-fall ALGO")
      and bo.get("plan").text_at("finishes") == "2029-fall"
  })
}

test "a summer course is out of reach with summers off, except while an open one is to come" {
  with_server(() => {
    institute = open_institute()
    di = add_student("di", 4, ["DIG"])
    out_of_reach = `{"course":"DIG","status":"out_of_reach","term":null}`
    _ = di.set_limit("summer", 0)
    expect di.get("earliest/DIG").status() == 200 and di.get("earliest/DIG").body == out_of_reach
    _ = di.set_limit("2028-summer", 1)
    expect di.get("earliest/REEF").text_at("term") == "2028-summer"

    _ = cancel(institute, "DIG", "2028-summer")
    _ = set_term(registrar(), "2028-summer")
    expect di.limits() == `{"summer":0}` and di.get("earliest/DIG").body == out_of_reach
  })
}

test "each earliest term agrees with trying everything" {
  set_time_limit(120s)
  with_random_school(each(0..school_count), (catalog, enrolled) => {
    for student in enrolled {
      for code, _ in catalog {
        reply = student.person.get("earliest/{code}")
        expect term_at(reply, "term") == student.earliest(catalog, code)
        expect reply.text_at("status") == expected_status(catalog, student, code)
      }
    }
  })
}

fn expected_status(catalog: Catalog, student: Enrolled, code: Code) -> Text {
  if student.passed.has(code) {
    "passed"
  } else if student.standing.credited.has(code) {
    "in_progress"
  } else if student.earliest(catalog, code) is none {
    "out_of_reach"
  } else {
    "to_take"
  }
}
