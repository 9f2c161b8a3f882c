// Both reports of delays: GET /courses/:code/cancellations/:term/delays, and GET /delays.
import random { Rng }
import server/scenarios { TestClient, anonymous }
import ../main { with_server }
import ../planning/courses { Catalog, Code, Course }
import ../planning/model
import ../planning/terms { Term }
import ./drawn_schools { Enrolled, has_offering, school_count, with_random_school }
import ./replies {
  ShownDelay, ShownSlip, SlippedTarget, is_over_limit, names, needs_retired, page_in, report,
  term_named,
}
import ./requests {
  Person, add_person, add_student, bring_back, cancel, grade, put_course, put_group, registrar,
  restore, retire, set_term,
}
import ./schools {
  open_academy, open_college, open_institute, open_polytechnic, open_school, open_wheel, twenty,
}

with main

fn moved(from: Str, to: Str) -> ShownSlip {
  ShownSlip { from: term_named(from), to: term_named(to) }
}

fn Person.entry(self, finishes: ShownSlip?, targets: List<SlippedTarget>) -> ShownDelay {
  ShownDelay { id: @id, name: @name, finishes, targets, is_certain: true }
}

// ## One offering

test "an adviser sees whom a cancellation would delay" {
  with_server(() => {
    science = open_school()
    ada = add_person("ada", :adviser).client
    ann = add_student("ann", 3, ["THESIS"])  // She needs the lab's lecture.
    _ = add_student("bo", 3, ["THESIS"], passed: ["CHEM"])
    _ = add_student("cy", 3, ["CALCULUS"])
    _ = add_student("di", 3, ["THESIS"], passed: ["LAB"])
    _ = add_student("ed", 1, ["CHEM"])  // He has no plan, but does have an earliest term.
    path = "/courses/LAB/cancellations/2028-spring/delays"
    expect names(report(ada, path)) == ["ann", "ed"]
    foretold = ada.get(path)
    slip = `{"from":"2028-fall","to":"2029-fall"}`
    expect foretold.json_at("delayed.0")
      == `{"id":4,"name":"ann","finishes":`
        + slip
        + `,"targets":[{"course":"THESIS","earliest":`
        + slip
        + `}],"is_certain":true}`
    expect foretold.json_at("delayed.1.finishes") == "null"
    expect report(ada, "/courses/LAB/cancellations/2029-spring/delays").is_empty()

    // The report came true, and still says so.
    expect ann.get("plan").text_at("finishes") == "2028-fall"
    _ = cancel(science, "LAB", "2028-spring")
    expect ann.get("plan").text_at("finishes") == "2029-fall"
    expect ada.get(path).body == foretold.body

    first = ada.get("{path}?limit=2")
    rest = page_in(ada.get("{path}?limit=2&after={first.int_at("next")}"))
    expect names(page_in(first).delayed) == ["ann"] and names(rest.delayed) == ["ed"]
    expect rest.next is none
    expect ann.client.get(path).status() == 403 and science.get(path).status() == 403
    expect ada.get("/courses/LAB/cancellations/2028-fall/delays").text_at("code") == "not_offered"
  })
}

test "a student is still listed once a lecture and its lab are both canceled" {
  with_server(() => {
    science = open_school()
    ann = add_student("ann", 3, ["THESIS"])
    bo = add_student("bo", 3, ["THESIS"], passed: ["LAB"])  // He can take the lecture in the fall.
    for code in ["CHEM", "LAB"] { _ = cancel(science, code, "2028-spring") }
    expect ann.get("plan").text_at("finishes") == "2029-fall"
    expect bo.get("plan").text_at("finishes") == "2028-fall"

    lecture = report(registrar(), "/courses/CHEM/cancellations/2028-spring/delays")
    expect names(lecture) == ["ann"] and lecture[0].finishes == moved("2028-fall", "2029-fall")
    expect names(report(registrar(), "/courses/LAB/cancellations/2028-spring/delays")) == ["ann"]
  })
}

test "a cancellation delays a student whose limit leaves no slack" {
  with_server(() => {
    science = open_school()
    _ = put_course(science, "ART", [:fall, :spring])
    _ = add_student("ann", 1, ["ART", "CALCULUS", "STATS"], passed: ["ALGEBRA"])
    _ = add_student("bo", 2, ["ART", "CALCULUS", "STATS"], passed: ["ALGEBRA"])
    _ = cancel(science, "ART", "2027-fall")
    _ = cancel(science, "CALCULUS", "2028-fall")
    delayed = report(registrar(), "/courses/ART/cancellations/2028-fall/delays")
    expect names(delayed) == ["ann"] and delayed[0].targets.is_empty()
    expect delayed[0].finishes == moved("2028-fall", "2029-spring")
  })
}

// ## All of the cancellations

test "an adviser can find a student who loses a year to two cancellations" {
  with_server(() => {
    college = open_college()
    (ann, ada) = (add_student("ann", 4, ["ML"]), add_person("ada", :adviser).client)
    expect ann.get("plan").text_at("finishes") == "2028-spring"
    for code in ["ALGO", "PROB"] { _ = cancel(college, code, "2027-fall") }
    expect ann.get("plan").text_at("finishes") == "2029-spring"

    // Restoring just one of them wouldn't help her.
    for code in ["ALGO", "PROB"] {
      expect report(ada, "/courses/{code}/cancellations/2027-fall/delays").is_empty()
    }

    expect names(report(ada, "/delays")) == ["ann"]
  })
}

fn Person.entry_for_ml(self, to: Str) -> ShownDelay {
  earliest = moved("2028-spring", to)
  @entry(earliest, [SlippedTarget { course: "ML", earliest }])
}

test "the report on all cancellations compares nothing canceled with how things stand" {
  with_server(() => {
    college = open_college()
    ada = add_person("ada", :adviser).client
    ann = add_student("ann", 4, ["ML"])
    bo = add_student("bo", 4, ["ML"], passed: ["ALGO"])
    cy = add_student("cy", 4, ["ML"], passed: ["ALGO"])
    _ = grade(registrar(), cy.id, "PROB", "IP")
    (di, ed) = (add_student("di", 1, ["ART", "HIST"]), add_student("ed", 1, ["ART", "WRIT"]))
    _ = add_student("flo", 4, [])
    expect ada.get("/delays").body == `{"delayed":[],"next":null}`

    _ = cancel(college, "ALGO", "2027-fall")
    expect report(ada, "/delays") == [ann.entry_for_ml("2029-spring")]
    expect ada.get("/delays").body == ada.get("/courses/ALGO/cancellations/2027-fall/delays").body

    _ = cancel(college, "PROB", "2027-fall")
    expect report(ada, "/delays")
      == [ann.entry_for_ml("2029-spring"), bo.entry_for_ml("2029-spring")]
    expect report(ada, "/courses/ALGO/cancellations/2027-fall/delays").is_empty()
    expect names(report(ada, "/courses/PROB/cancellations/2027-fall/delays")) == ["bo"]

    // Each is listed once, however many cancellations touch them.
    _ = cancel(college, "PROB", "2028-fall")
    expect report(ada, "/delays")
      == [ann.entry_for_ml("2030-spring"), bo.entry_for_ml("2030-spring")]
    var after = 0
    for student in [ann, bo] {
      page = page_in(ada.get("/delays?limit=1&after={after}"))
      expect page.delayed == [student.entry_for_ml("2030-spring")]
      after = page.next else panic("Cy is still to be checked")
    }

    // The last page checks Cy.
    expect ada.get("/delays?limit=1&after={after}").body == `{"delayed":[],"next":null}`

    for code in ["ALGO", "PROB"] { _ = restore(college, code, "2027-fall") }
    _ = restore(college, "PROB", "2028-fall")
    expect report(ada, "/delays").is_empty()

    // A target can be later while the plan isn't.
    _ = cancel(college, "ART", "2027-fall")
    art = SlippedTarget { course: "ART", earliest: moved("2027-fall", "2028-spring") }
    expect report(ada, "/delays") == [di.entry(none, [art]), ed.entry(none, [art])]

    // And the other way round.
    _ = restore(college, "ART", "2027-fall")
    _ = cancel(college, "ART", "2028-spring")
    finishes = moved("2028-spring", "2028-fall")
    expect report(ada, "/delays") == [di.entry(finishes, [])]
    _ = cancel(college, "WRIT", "2028-spring")
    expect report(ada, "/delays") == [di.entry(finishes, []), ed.entry(finishes, [])]

    _ = set_term(registrar(), "2028-spring")
    expect report(ada, "/delays").is_empty()
  })
}

test "the report on all cancellations is for the staff alone, once there's a current term" {
  with_server(() => {
    (ada, ann) = (add_person("ada", :adviser).client, add_person("ann", :student))
    refusal = ada.get("/delays")
    expect refusal.status() == 409 and refusal.body == ann.get("plan").body

    statuses = [ada, registrar(), ann.client, open_college(), anonymous()].map(client => {
      client.get("/delays").status()
    })

    expect statuses == [200, 200, 403, 403, 401]
    for limit in [0, 1_001] { expect ada.get("/delays?limit={limit}").status() == 400 }
  })
}

// ## Either report

test "both reports use each student's own limits" {
  with_server(() => {
    (institute, ada) = (open_institute(), add_person("ada", :adviser).client)
    _ = add_student("bo", 4, ["ALGO"]).set_limit("2028-spring", 0)  // He doesn't need the course.
    (di, ed, flo) =
      (add_student("di", 4, ["DIG"]), add_student("ed", 4, ["DIG"]), add_student("flo", 4, ["DIG"]))
    _ = di.set_limit("summer", 0)
    _ = di.set_limit("2028-summer", 1)
    _ = flo.set_limit("2028-summer", 0)

    _ = cancel(institute, "DIG", "2028-summer")
    lost = ShownSlip { from: term_named("2028-summer"), to: none }
    later = moved("2028-summer", "2029-summer")
    for path in ["/courses/DIG/cancellations/2028-summer/delays", "/delays"] {
      expect report(ada, path) == [
        di.entry(lost, [SlippedTarget { course: "DIG", earliest: lost }]),
        ed.entry(later, [SlippedTarget { course: "DIG", earliest: later }]),
      ]
      for at in ["finishes", "targets.0.earliest"] {
        expect ada.get(path).json_at("delayed.0.{at}") == `{"from":"2028-summer","to":null}`
      }
    }

    _ = set_term(registrar(), "2028-summer")
    expect flo.limits() == "\{}" and report(ada, "/delays").is_empty()
  })
}

test "a cancellation is kept while its season is dropped, and only counts once that's back" {
  with_server(() => {
    (math, ann) = (open_academy(["X"]), add_student("ann", 4, ["X"]))
    _ = cancel(math, "X", "2028-spring")
    earliest = moved("2028-spring", "2028-fall")
    listed = ann.entry(earliest, [SlippedTarget { course: "X", earliest }])
    expect report(registrar(), "/delays") == [listed]

    expect put_course(math, "X", [:fall]).status() == 204
    expect math.get("/courses/X").json_at("canceled") == `["2028-spring"]`
    expect report(registrar(), "/delays").is_empty()
    refusal = registrar().get("/courses/X/cancellations/2028-spring/delays")
    expect refusal.status() == 409 and refusal.text_at("code") == "not_offered"

    expect put_course(math, "X", [:spring, :fall]).status() == 204
    expect report(registrar(), "/delays") == [listed]
  })
}

test "both reports have a retired course retired on both sides" {
  with_server(() => {
    polytechnic = open_polytechnic()
    (ann, bo) = (add_student("ann", 4, ["DATA"]), add_student("bo", 4, ["DATA"]))
    (cy, di) = (add_student("cy", 4, ["DATA", "PASCAL"]), add_student("di", 4, ["DATA", "LATIN"]))
    _ = grade(registrar(), bo.id, "PASCAL", "A", "2027-fall")
    _ = grade(registrar(), cy.id, "PASCAL", "IP", "2027-fall")
    for code in ["PASCAL", "LATIN"] { _ = retire(polytechnic, code) }
    expect report(registrar(), "/delays").is_empty()
    for refusal in [
      cancel(polytechnic, "PASCAL", "2028-spring"),
      registrar().get("/courses/PASCAL/cancellations/2028-spring/delays"),
    ] {
      expect refusal.status() == 409 and refusal.text_at("code") == "not_offered"
    }

    expect cancel(polytechnic, "PYTHON", "2028-fall").status() == 204
    earliest = moved("2029-spring", "2030-spring")
    slipped = SlippedTarget { course: "DATA", earliest }
    for path in ["/courses/PYTHON/cancellations/2028-fall/delays", "/delays"] {
      expect report(registrar(), path)
        == [ann.entry(earliest, [slipped]), di.entry(earliest, [slipped])]
    }

    _ = bring_back(polytechnic, "PASCAL")
    expect report(registrar(), "/delays").is_empty()
  })
}

test "canceling the one course that would do for several delays the plan, and no earliest term" {
  set_time_limit(120s)
  with_server(() => {
    (academy, ann) = (open_wheel(), add_student("ann", 4, twenty("T")))
    _ = cancel(academy, "Z", "2028-spring")
    expect ann.get("plan").text_at("finishes") == "2031-spring"
    for path in ["/courses/Z/cancellations/2028-spring/delays", "/delays"] {
      expect report(registrar(), path).map(each => (each.id, each.finishes, each.targets.size))
        == [(ann.id, some(moved("2030-fall", "2031-spring")), 0)]
    }
  })
}

test "a target that's out of reach anyway doesn't hide a delay to the others" {
  with_server(() => {
    academy = open_academy(["X", "Y", "OLD"])
    _ = put_course(academy, "DIG", [:summer])
    (cy, di) = (add_student("cy", 1, ["X", "Y", "OLD"]), add_student("di", 1, ["X", "Y", "DIG"]))
    _ = di.set_limit("summer", 0)
    _ = retire(academy, "OLD")
    expect report(registrar(), "/delays").is_empty()

    for code in ["X", "Y"] { _ = cancel(academy, code, "2028-fall") }
    finishes = moved("2028-fall", "2029-spring")
    for offering in [
      "", "/courses/X/cancellations/2028-fall", "/courses/Y/cancellations/2028-fall",
    ] {
      expect report(registrar(), "{offering}/delays")
        == [cy.entry(finishes, []), di.entry(finishes, [])]
    }

    for student in [cy, di] {
      expect student.plan_for(["X", "Y"]).text_at("finishes") == "2029-spring"
    }

    for below in ["plan", "if-failed/X"] {
      expect needs_retired(cy.get(below), ["OLD"]) and is_over_limit(di.get(below))
    }
  })
}

test "a target that the student's limits never have room for doesn't hide a delay to the others" {
  with_server(() => {
    academy = open_academy(["X", "Y", "CHEM", "LAB"])
    _ = put_group(academy, "CHEM", ["CHEM", "LAB"])
    for code in ["DIG", "REEF"] { _ = put_course(academy, code, [:summer]) }
    _ = put_course(academy, "FIELD", [:winter], [["DIG"], ["REEF"]])
    (flo, gus) =
      (add_student("flo", 1, ["X", "Y", "CHEM"]), add_student("gus", 1, ["X", "Y", "FIELD"]))
    _ = gus.set_limit("summer", 0)
    _ = gus.set_limit("2028-summer", 1)

    for code in ["X", "Y"] { _ = cancel(academy, code, "2028-fall") }
    finishes = moved("2028-fall", "2029-spring")
    expect report(registrar(), "/delays") == [flo.entry(finishes, []), gus.entry(finishes, [])]
  })
}

test "targets that each fit but don't fit together have no finish to lose, only earliest terms" {
  with_server(() => {
    (arts, math) = (open_academy(["X"]), add_person("math", :department).client)
    for code in ["DIG", "REEF"] { _ = put_course(math, code, [:summer]) }
    (bo, cy) = (add_student("bo", 4, ["X"]), add_student("cy", 4, ["DIG", "REEF", "X"]))
    _ = bo.set_limit("2028-spring", 0)
    _ = cy.set_limit("summer", 0)
    _ = cy.set_limit("2028-summer", 1)
    expect is_over_limit(cy.get("plan"))

    _ = cancel(arts, "X", "2028-spring")
    slipped = SlippedTarget { course: "X", earliest: moved("2028-spring", "2028-fall") }
    for path in ["/courses/X/cancellations/2028-spring/delays", "/delays"] {
      expect report(registrar(), path) == [cy.entry(none, [slipped])]
    }
  })
}

// ## Against the slow planner

fn slip(from: Term?, to: Term?) -> ShownSlip? {
  if from == to {
    none
  } else {
    ShownSlip { from: terms.name(try from), to: to.map(term => terms.name(term)) }
  }
}

fn Enrolled.delay(self, running: Catalog, canceled: Catalog) -> ShownDelay? {
  hopeful = Enrolled { ..self, targets: model.attainable(running, canceled, @standing, @targets) }
  finishes = slip(hopeful.best_finish(running), hopeful.best_finish(canceled))
  targets = @targets.filter_map(course => SlippedTarget {
    course,
    earliest: try slip(@earliest(running, course), @earliest(canceled, course)),
  })

  if finishes is none and targets.is_empty() { return none }
  ShownDelay { id: @person.id, name: @person.name, finishes, targets, is_certain: true }
}

fn reported_delays(code: Code, term: Term) -> List<ShownDelay> {
  report(registrar(), "/courses/{code}/cancellations/{terms.name(term)}/delays")
}

test "whom each cancellation would delay agrees with trying everything" {
  set_time_limit(120s)
  with_random_school(each(0..school_count), (catalog, enrolled) => {
    next_term = enrolled[0].standing.next_term
    for code, course in catalog {
      for term in next_term..next_term + 5 {
        if not has_offering(course, term) { continue }
        var running = copy catalog
        for member in course.together + [code] { _ = running[member].canceled.swap_remove(term) }
        var canceled = copy running
        canceled[code].canceled.add(term)
        expect reported_delays(code, term)
          == enrolled.filter_map(student => student.delay(running, canceled))
      }
    }
  })
}

test "whoever is delayed by canceling a whole group is in one of its courses' reports" {
  set_time_limit(120s)
  with_random_school(each(0..school_count), (catalog, enrolled) => {
    science = add_person("science", :department).client
    group = catalog.keys().filter(code => not catalog[code].together.is_empty())
    next_term = enrolled[0].standing.next_term
    var saved = copy catalog
    for term in next_term..next_term + 4 {
      offered = group.filter(code => has_offering(catalog[code], term))
      var running = copy saved
      for code in offered {
        expect cancel(science, code, "{terms.name(term)}").status() == 204
        saved[code].canceled.add(term)
        _ = running[code].canceled.swap_remove(term)
      }

      listed = offered.flat_map(code => reported_delays(code, term)).map(delay => delay.id)
      for student in enrolled {
        expect listed.has(student.person.id) == (student.delay(running, saved) is not none)
      }
    }
  })
}

// Cancels some of the term's offerings, and restores any others. It does so in `saved` too.
fn cut_at_random(edit rng: Rng, department: TestClient, edit saved: Catalog, term: Term) {
  for code, edit course in saved {
    if not has_offering(course, term) { continue }
    if rng.below(2) == 0 {
      expect cancel(department, code, "{terms.name(term)}").status() == 204
      course.canceled.add(term)
    } else if course.canceled.has(term) {
      expect restore(department, code, "{terms.name(term)}").status() == 204
      course.canceled.retain(other => other != term)
    }
  }
}

test "whatever is canceled or restored as terms pass, just those who are worse off are listed" {
  set_time_limit(120s)
  seed = each(0..school_count)
  with_random_school(seed, (catalog, enrolled) => {
    science = add_person("science", :department).client
    var rng = random.new(1_000 + seed), saved = copy catalog, pupils = copy enrolled
    running = Map.of(catalog.keys(), code => (code, Course { ..catalog[code], canceled: Set() }))
    for _ in 0..6 {
      next_term = pupils[0].standing.next_term
      if rng.below(4) == 0 {
        expect set_term(registrar(), "{terms.name(next_term)}").status() == 204
        for edit student in pupils { student.standing.next_term += 1 }
      } else {
        cut_at_random(edit rng, science, edit saved, next_term + rng.below(5))
      }

      expect report(registrar(), "/delays")
        == pupils.filter_map(student => student.delay(running, saved))
    }
  })
}
