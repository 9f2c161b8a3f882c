// GET /students/:id/if-failed/:code
import json
import ../main { with_server }
import ../planning/courses { Catalog, Code, Schedule, Standing }
import ../planning/terms { Term, TermName }
import ./drawn_schools { Enrolled, expect_no_plan, expect_plan, school_count, with_random_school }
import ./replies { plan_in, term_at }
import ./requests {
  add_person, add_student, grade, put_course, registrar, retire, set_goals, set_limit,
}
import ./schools { limit_to_ten_falls, open_institute, open_pairs, open_school }

with main

test "failing a course in progress" {
  with_server(() => {
    science = open_school()
    ann = add_person("ann", :student)
    _ = put_course(science, "ART", [:spring])
    for code in ["ALGEBRA", "ART"] { _ = grade(registrar(), ann.id, code, "IP") }
    _ = set_goals(ann.client, ann.id, 2, ["CALCULUS"])

    reply = ann.get("if-failed/ALGEBRA")
    expect reply.text_at("failed_in") == "2027-spring" and reply.json_at("is_delayed") == "true"
    expect plan_in(reply, "before").outline() == "2027-fall CALCULUS"
    expect plan_in(reply, "after").outline() == "2027-fall ALGEBRA; 2028-fall CALCULUS"
    expect reply.json_at("after.assumes_passing") == `["ART"]`
    expect reply.json_at("postponed")
      == `[{"course":"ALGEBRA","from":"2027-spring","to":"2027-fall"},`
        + `{"course":"CALCULUS","from":"2027-fall","to":"2028-fall"}]`

    // It only matters if it's on the way to a target, or is one.
    expect ann.get("if-failed/ART").json_at("is_delayed") == "false"
    expect ann.get("if-failed/ART?target=ART").json_at("is_delayed") == "true"

    // Nothing was recorded.
    expect plan_in(ann.get("plan")).outline() == "2027-fall CALCULUS"
    _ = grade(registrar(), ann.id, "ART", "A")
    for code in ["ART", "STATS"] {
      expect ann.get("if-failed/{code}").text_at("code") == "not_planned"
    }

    expect ann.get("if-failed/MAGIC").status() == 404
  })
}

test "failing a planned course keeps what was passed until then" {
  with_server(() => {
    _ = open_school()
    ann = add_person("ann", :student)
    _ = set_goals(ann.client, ann.id, 3, ["THESIS"])

    // An alternative comes round before the retake does.
    stats = ann.get("if-failed/STATS")
    expect stats.text_at("failed_in") == "2028-spring" and stats.json_at("is_delayed") == "true"
    expect plan_in(stats, "after").outline() == "2028-fall CALCULUS; 2029-spring THESIS"
    expect stats.text_at("after.targets.0.earliest") == "2029-spring"

    // The lecture is retaken without its lab.
    expect plan_in(ann.get("if-failed/CHEM"), "after").outline()
      == "2028-fall CHEM; 2029-spring THESIS"
    expect ann.get("if-failed/LAB").json_at("is_delayed") == "false"
  })
}

test "a failure costs a year with summers off, unless one summer is opened" {
  with_server(() => {
    _ = open_institute()
    (ann, ada) = (add_student("ann", 4, ["ALGO"]), add_person("ada", :adviser).client)
    _ = grade(registrar(), ann.id, "CS1", "IP", "2027-fall")
    expect ann.get("if-failed/CS1").json_at("is_delayed") == "false"

    expect ann.set_limit("summer", 0).status() == 204
    expect plan_in(ann.get("plan")).shortest() == "2028-spring CS2; 2028-fall ALGO"
    lost_year = ann.get("if-failed/CS1")
    expect lost_year.json_at("is_delayed") == "true"
      and lost_year.text_at("after.finishes") == "2029-fall"
    expect not plan_in(lost_year, "after").shortest().contains("summer")

    expect set_limit(ada, ann.id, "2028-summer", 1).status() == 204
    caught_up = ann.get("if-failed/CS1")
    expect caught_up.json_at("is_delayed") == "false"
    expect plan_in(caught_up, "after").shortest()
      == "2028-spring CS1; 2028-summer CS2; 2028-fall ALGO"

    _ = ann.delete_limit("2028-summer")
    expect ann.get("if-failed/CS1").body == lost_year.body
  })
}

test "a refusal says that it's for the failure, and that the search gave up" {
  set_time_limit(120s)
  with_server(() => {
    college = open_pairs()
    _ = put_course(college, "OLD", [:fall])
    _ = put_course(college, "END", [:spring], [["A20", "OLD"]])
    _ = retire(college, "OLD")

    // She only needs the last pair if she fails the retired course.
    ann = add_student("ann", 5, List.filled_by(20, pair => "A{pair}") + ["END"])
    _ = grade(registrar(), ann.id, "OLD", "IP")
    limit_to_ten_falls(ann)
    expect ann.get("if-failed/OLD").body
      == `{"error":"after that failure, the search gave up before it found a plan within the `
        + `student's limits","code":"over_limit","is_certain":false}`
  })
}

// ## Against the slow planner

data ShownMove is json.Json { course: Code, from: TermName, to: TermName }

// `before` is the student's plan, and `failed_in` is when they take the course.
fn expect_failure(
  catalog: Catalog,
  student: Enrolled,
  before: Schedule,
  code: Code,
  failed_in: Term,
) {
  var credited = copy student.standing.credited
  credited.extend(before.keys().filter(other => before[other] <= failed_in))
  _ = credited.swap_remove(code)
  retaking = Enrolled {
    ..student,
    standing: Standing { ..student.standing, credited, next_term: failed_in + 1 },
  }

  reply = student.person.get("if-failed/{code}")
  finish = retaking.best_finish(catalog) else {
    expect_no_plan(catalog, retaking, reply)
    return
  }

  expect term_at(reply, "failed_in") == failed_in
  expect expect_plan(catalog, student, plan_in(reply, "before")) == before
  after = expect_plan(catalog, retaking, plan_in(reply, "after"))
  expect reply.json_at("is_delayed") == "{terms.is_before(student.best_finish(catalog), finish)}"

  var moves = List<ShownMove>()
  for course in after.keys().sorted().sorted_by(course => after[course]) {
    from = if course == code { failed_in } else { before.get(course) else continue }
    if after[course] <= from { continue }
    moves.push(ShownMove { course, from: terms.name(from), to: terms.name(after[course]) })
  }

  expect reply.json_at("postponed") == json.encode(moves)
}

test "what failing each course would do agrees with trying everything" {
  set_time_limit(120s)
  with_random_school(each(0..school_count), (catalog, enrolled) => {
    for student in enrolled.filter(student => student.best_finish(catalog) is not none) {
      plan = plan_in(student.person.get("plan")).schedule()
      for code, _ in catalog {
        if student.standing.credited.has(code) and not student.passed.has(code) {
          expect_failure(catalog, student, plan, code, student.standing.next_term - 1)
        } else if plan.get(code) is some(term) {
          expect_failure(catalog, student, plan, code, term)
        } else {
          expect student.person.get("if-failed/{code}").text_at("code") == "not_planned"
        }
      }
    }
  })
}
