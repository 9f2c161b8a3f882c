// GET /students/:id/plan
import server/scenarios { Reply }
import ../main { with_server }
import ../planning/terms { Season }
import ./drawn_schools { expect_no_plan, expect_plan, school_count, with_random_school }
import ./replies { is_over_limit, is_refused, needs_retired, plan_in, term_named }
import ./requests {
  add_person, add_student, bring_back, grade, is_retired, put_course, registrar, retire, set_goals,
  set_term,
}
import ./schools {
  add_spokes, limit_to_ten_falls, open_academy, open_institute, open_pairs, open_polytechnic,
  open_school, open_wheel, twenty,
}

with main

test "a plan keeps to the student's limit" {
  with_server(() => {
    _ = open_school()
    ann = add_person("ann", :student)
    expect ann.get("plan").body
      == `{"targets":[],"terms":[],"finishes":null,"is_shortest":true,"assumes_passing":[]}`

    _ = set_goals(ann.client, ann.id, 3, ["THESIS"])
    expect plan_in(ann.get("plan")).outline()
      == "2027-fall ALGEBRA; 2028-spring CHEM LAB STATS; 2028-fall THESIS"
    expect plan_in(ann.get("plan?target=CALCULUS&target=STATS")).outline()
      == "2027-fall ALGEBRA; 2028-spring STATS; 2028-fall CALCULUS"
    expect is_refused(ann.get("plan?target=MAGIC"), "unknown_course", ["MAGIC"])

    _ = set_goals(ann.client, ann.id, 2, ["STATS", "CHEM"])
    tight = ann.get("plan")
    expect tight.json_at("targets")
      == `[{"course":"CHEM","earliest":"2028-spring"},{"course":"STATS","earliest":"2028-spring"}]`
    expect tight.text_at("finishes") == "2029-spring" and tight.json_at("is_shortest") == "true"

    _ = set_goals(ann.client, ann.id, 1, ["THESIS"])
    expect ann.get("plan").body
      == `{"error":"no plan reaches the targets within the student's limits",`
        + `"code":"over_limit","is_certain":true}`

    // With the lab out of the way, the lecture fits on its own.
    _ = grade(registrar(), ann.id, "LAB", "IP")
    _ = grade(registrar(), ann.id, "STATS", "B")
    expect plan_in(ann.get("plan")).outline() == "2027-fall CHEM; 2028-spring THESIS"
    expect ann.get("plan").json_at("assumes_passing") == `["LAB"]`
  })
}

test "a failed retake counts, even if an earlier attempt was left in progress" {
  with_server(() => {
    _ = open_school()
    ann = add_person("ann", :student)
    _ = grade(registrar(), ann.id, "ALGEBRA", each("F", "W"), "2027-spring")
    _ = grade(registrar(), ann.id, "ALGEBRA", "IP", "2026-fall")
    expect plan_in(ann.get("plan?target=CALCULUS")).outline()
      == "2027-fall ALGEBRA; 2028-fall CALCULUS"
    expect ann.get("earliest/ALGEBRA").text_at("status") == "to_take"

    // The other way round, it's a retake that's under way.
    _ = grade(registrar(), ann.id, "ALGEBRA", "F", "2026-fall")
    _ = grade(registrar(), ann.id, "ALGEBRA", "IP", "2027-spring")
    expect plan_in(ann.get("plan?target=CALCULUS")).outline() == "2027-fall CALCULUS"
  })
}

test "the order in which targets are asked for doesn't change their plan" {
  with_server(() => {
    _ = open_academy(["X", "Y"])
    cy = add_student("cy", 1, ["Y", "X"])
    for reply in [cy.get("plan"), cy.plan_for(["X", "Y"]), cy.plan_for(["Y", "X"])] {
      expect plan_in(reply).shortest() == "2028-spring X; 2028-fall Y"
    }
  })
}

// ## Limits for seasons and terms

test "a group is planned in the first term with room for it, whatever its earliest term" {
  with_server(() => {
    _ = open_institute()
    cy = add_student("cy", 1, ["PHYS"])
    expect is_over_limit(cy.get("plan"))
    expect cy.get("earliest/PHYS").text_at("term") == "2028-spring"
    for (when, planned) in [("2029-spring", "2029-spring"), ("fall", "2028-fall")] {
      _ = cy.set_limit(when, 2)
      expect plan_in(cy.get("plan")).shortest() == "{planned} LAB PHYS"
      expect cy.get("earliest/PHYS").text_at("term") == "2028-spring"
    }
  })
}

test "one summer's one seat has room for one course, and none for another or a retake" {
  with_server(() => {
    _ = open_institute()
    di = add_student("di", 4, ["DIG"])
    _ = di.set_limit("summer", 0)
    expect is_over_limit(di.get("plan"))
    _ = di.set_limit("2028-summer", 1)
    expect plan_in(di.get("plan")).shortest() == "2028-summer DIG"
    expect is_over_limit(di.get("plan?target=DIG&target=REEF"))
    expect is_over_limit(di.get("if-failed/DIG"))
    expect di.get("if-failed/DIG").text_at("error")
      == "after that failure, no plan reaches the targets within the student's limits"
  })
}

test "a refusal isn't certain if the search gave up" {
  set_time_limit(120s)
  with_server(() => {
    _ = open_pairs()
    ann = add_student("ann", 5, List.filled_by(21, pair => "A{pair}"))
    limit_to_ten_falls(ann)
    refusal = ann.get("plan")
    expect refusal.status() == 409
    expect refusal.body
      == `{"error":"the search gave up before it found a plan within the student's limits",`
        + `"code":"over_limit","is_certain":false}`

    _ = ann.delete_limit("fall")
    expect ann.get("plan").text_at("finishes") == "2037-fall"
  })
}

// ## Retired courses

test "a plan goes round a retired course, until it's brought back" {
  with_server(() => {
    (polytechnic, ann) = (open_polytechnic(), add_student("ann", 4, ["DATA"]))
    by_pascal = "2028-spring PASCAL; 2028-fall DATA"
    expect not is_retired("PASCAL") and plan_in(ann.get("plan")).shortest() == by_pascal

    for _ in 0..2 { expect retire(polytechnic, "PASCAL").status() == 204 }
    expect plan_in(ann.get("plan")).shortest() == "2028-fall PYTHON; 2029-spring DATA"
    expect ann.get("earliest/PASCAL").body
      == `{"course":"PASCAL","status":"out_of_reach","term":null}`

    for status in [204, 404] { expect bring_back(polytechnic, "PASCAL").status() == status }
    expect plan_in(ann.get("plan")).shortest() == by_pascal
  })
}

test "a pass or an IP in a retired course counts, but it can't be retaken" {
  with_server(() => {
    polytechnic = open_polytechnic()
    (bo, cy) = (add_student("bo", 4, ["DATA"]), add_student("cy", 4, ["DATA", "PASCAL"]))
    _ = grade(registrar(), bo.id, "PASCAL", "B", "2027-fall")
    _ = grade(registrar(), cy.id, "PASCAL", "IP", "2027-fall")
    _ = retire(polytechnic, "PASCAL")

    expect plan_in(bo.get("plan")).shortest() == "2028-spring DATA"
    expect bo.get("earliest/PASCAL").text_at("status") == "passed"
    expect grade(registrar(), bo.id, "PASCAL", "A", "2027-fall").status() == 204
    expect plan_in(cy.get("plan")).shortest() == "2028-spring DATA"
    expect cy.get("plan").json_at("assumes_passing") == `["PASCAL"]`

    expect needs_retired(cy.get("if-failed/PASCAL"), ["PASCAL"])
    failed = cy.get("if-failed/PASCAL?target=DATA")
    expect failed.json_at("is_delayed") == "true"
    expect plan_in(failed, "after").shortest() == "2028-fall PYTHON; 2029-spring DATA"
  })
}

test "a retired target can be saved, but a plan for it is refused" {
  with_server(() => {
    (polytechnic, di) = (open_polytechnic(), add_student("di", 4, ["DATA", "LATIN"]))
    for code in ["PASCAL", "LATIN"] { expect retire(polytechnic, code).status() == 204 }
    for below in ["plan", "if-failed/DATA"] { expect needs_retired(di.get(below), ["LATIN"]) }
    expect needs_retired(di.plan_for(["PASCAL", "DATA", "LATIN"]), ["LATIN", "PASCAL"])
    expect di.get("plan?target=DATA").text_at("finishes") == "2029-spring"
    expect set_goals(di.client, di.id, 4, ["DATA", "LATIN"]).status() == 204
  })
}

test "a retired target is refused before anything else, unless it's been passed" {
  with_server(() => {
    science = open_school()
    for code in ["THESIS", "STATS"] { _ = retire(science, code) }

    // Her limit has no room for the lecture and its lab.
    ann = add_student("ann", 1, ["CHEM", "STATS", "THESIS"])
    _ = grade(registrar(), ann.id, "STATS", "IP")
    for below in ["plan", "if-failed/STATS", "if-failed/CALCULUS"] {
      expect needs_retired(ann.get(below), ["THESIS"])
    }

    expect grade(registrar(), ann.id, "THESIS", "P").status() == 204
    expect is_over_limit(ann.get("plan")) and needs_retired(ann.get("if-failed/STATS"), ["STATS"])
    expect ann.get("if-failed/THESIS?target=THESIS").text_at("code") == "not_planned"
    _ = grade(registrar(), ann.id, "STATS", "F")
    expect needs_retired(ann.get("plan"), ["STATS"])
  })
}

// ## Waste

test "a course takes an earlier seat that's empty, so failing it needn't cost a year" {
  with_server(() => {
    academy = open_academy(["CALC", "STAT", "PROG"])
    _ = put_course(academy, "ML", [:spring], [["CALC", "STAT"], ["PROG"]])
    _ = put_course(academy, "DATA", [:spring], [["STAT"]])
    bo = add_student("bo", 2, ["ML", "DATA"])
    for below in ["plan", "plan?target=DATA&target=ML", "plan?target=ML&target=DATA"] {
      expect plan_in(bo.get(below)).shortest() == "2028-spring PROG STAT; 2029-spring DATA ML"
    }

    failed = bo.get("if-failed/PROG")
    expect failed.json_at("is_delayed") == "false"
    expect plan_in(failed, "after").shortest() == "2028-fall PROG; 2029-spring DATA ML"
  })
}

fn expect_hub_alone(plan: Reply, hub: Str) {
  expect plan_in(plan).shortest().starts_with("2028-spring {hub};")
  expect plan.int_at("terms.size") == 6 and plan.text_at("finishes") == "2030-fall"
  for at in 1..6 { expect plan.int_at("terms.{at}.courses.size") == 4 }
}

test "a plan takes one course where that would do for several" {
  set_time_limit(120s)
  with_server(() => {
    academy = open_wheel()
    ann = add_student("ann", 4, twenty("T"))
    expect_hub_alone(ann.get("plan"), "Z")
    expect_hub_alone(ann.plan_for(twenty("T").reversed()), "Z")
    expect plan_in(ann.plan_for(["T1", "T2", "T3"])).shortest()
      == "2028-spring Z; 2028-fall T1 T2 T3"

    // This one comes before its alternatives, where Z comes after them.
    _ = put_course(academy, "0", [:spring, :fall])
    add_spokes(academy, "U", "0")
    expect_hub_alone(ann.plan_for(twenty("U")), "0")
  })
}

test "passing a planned course doesn't send a student the long way round" {
  set_time_limit(120s)
  with_server(() => {
    academy = open_wheel()
    _ = put_course(academy, "P", [:spring, :fall])
    _ = put_course(academy, "Z", [:fall])
    for code in twenty("A") { _ = put_course(academy, code, [:spring, :fall], [["P"]]) }
    ann = add_student("ann", 4, twenty("T") + ["P"])
    expect plan_in(ann.get("plan")).outline().starts_with("2028-spring P;")
    expect ann.get("plan").text_at("finishes") == "2031-spring"

    _ = set_term(registrar(), "2028-spring")
    _ = grade(registrar(), ann.id, "P", "A", "2028-spring")
    expect plan_in(ann.get("plan")).schedule().get("Z") == term_named("2028-fall").term
    expect ann.get("plan").text_at("finishes") == "2031-spring"
  })
}

test "opening one more term doesn't lose a student's plan" {
  set_time_limit(120s)
  with_server(() => {
    _ = open_wheel()
    ed = add_student("ed", 4, twenty("T"))
    for season in Season.all { _ = ed.set_limit(season.name, 0) }
    for year in 2028..=2030 {
      for season in ["spring", "fall"] { _ = ed.set_limit("{year}-{season}", 4) }
    }

    expect_hub_alone(ed.get("plan"), "Z")
    expect ed.set_limit("2031-spring", 4).status() == 204
    expect ed.get("plan").status() == 200
    expect_hub_alone(ed.get("plan"), "Z")
  })
}

// ## Against the slow planner

test "each plan agrees with trying everything" {
  set_time_limit(120s)
  with_random_school(each(0..school_count), (catalog, enrolled) => {
    for student in enrolled {
      reply = student.person.get("plan")
      if student.best_finish(catalog) is none {
        expect_no_plan(catalog, student, reply)
      } else {
        _ = expect_plan(catalog, student, plan_in(reply))
      }
    }
  })
}
