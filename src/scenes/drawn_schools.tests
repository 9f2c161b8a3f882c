// Enters drawn schools through the routes, and asks the slow planner what the server should say of
// them. The tests that use these cover the queries and the JSON, which the proofs don't.
import random { Rng }
import server/scenarios { Reply, TestClient }
import ../main { with_server }
import ../planning/cases { Case, Shape }
import ../planning/courses { Catalog, Code, Course, Schedule, Standing }
import ../planning/limits { Limits }
import ../planning/model
import ../planning/terms { Season, Term }
import ../planning/waste
import ./replies { ShownPlan, ShownTarget, is_over_limit, needs_retired }
import ./requests {
  Person, add_person, add_student, cancel, grade, put_course, put_group, registrar, retire,
  set_term,
}

// ## The catalog

pub fn is_all_reachable(catalog: Catalog) -> Bool {
  new_student = Standing { credited: Set(), next_term: 8_000, limits: Limits { usual: 4 } }
  taught = catalog.keys().filter(code => not catalog[code].is_retired)
  model.earliest(catalog, new_student, taught) is not none
}

// Whether it has an offering in this term, even if that's canceled.
pub fn has_offering(course: Course, term: Term) -> Bool {
  not course.is_retired and course.seasons.has(Season.all[term % 4])
}

// Enters a random catalog an edit at a time, and expects just the edits that strand a course to be
// refused. Returns what was accepted.
fn enter(department: TestClient, wanted: Catalog) -> Catalog {
  var entered = Map.of(wanted.keys(), code => (code, Course { seasons: Season.all }))
  for code, course in entered { _ = put_course(department, code, course.seasons) }

  group = wanted.keys().filter(code => not wanted[code].together.is_empty())
  if not group.is_empty() { expect put_group(department, "G", group).status() == 204 }
  for code, course in wanted { entered[code].together = course.together }

  for code, course in wanted {
    var edited = copy entered
    edited[code] = Course { ..course, canceled: Set() }
    is_fine = is_all_reachable(edited)
    reply = put_course(department, code, course.seasons, course.prerequisites)
    expect reply.status() == if is_fine { 204 } else { 409 }
    if is_fine { entered = edited }
  }

  for code, course in wanted {
    for term in course.canceled {
      runs = entered[code].seasons.has(Season.all[term % 4])
      expect cancel(department, code, "{terms.name(term)}").status() == if runs { 204 } else { 409 }
      entered[code].canceled.add(term)
    }
  }

  entered
}

// Tries to retire each of these in turn, and expects to be refused just if that strands another.
fn try_retiring(department: TestClient, edit catalog: Catalog, codes: [Code]) {
  for code in codes {
    var edited = copy catalog
    edited[code].is_retired = true
    is_fine = is_all_reachable(edited)
    expect retire(department, code).status() == if is_fine { 204 } else { 409 }
    if is_fine { catalog = edited }
  }
}

// ## The students

// A student, and what the server should make of their file.
pub data Enrolled {
  person: Person,
  targets: List<Code>,
  passed: Set<Code>,   // In some attempt.
  standing: Standing,  // This counts the courses in progress too.
}

const passing_letters: List<Text> = [
  "A+", "A", "A-", "B+", "B", "B-", "C+", "C", "C-", "D+", "D", "D-", "P",
]

// Records a few attempts at some of the courses, in this term and the two before it. A grade may be
// replaced or deleted.
fn enroll_at_random(edit rng: Rng, name: Str, codes: [Code], current_term: Term) -> Enrolled {
  limit = 1 + rng.below(3)
  targets = cases.some_of(edit rng, codes, 1 + rng.below(codes.size)).sorted()
  person = add_student(name, limit, targets)

  var letters = Map<(Code, Term), Text>()
  for code in cases.some_of(edit rng, codes, rng.below(4)) {
    for _ in 0..1 + rng.below(3) {
      term = current_term - rng.below(3)
      kinds: List<Text> = ["F", "W", "IP", passing_letters[rng.below(passing_letters.size)]]
      letter = kinds[rng.below(kinds.size)]
      expect grade(registrar(), person.id, code, letter, "{terms.name(term)}").status() == 204
      letters[(code, term)] = letter
      if rng.below(8) > 0 { continue }
      path = "/students/{person.id}/grades/{terms.name(term)}/{code}"
      expect registrar().delete(path).status() == 204
      _ = letters.swap_remove((code, term))
    }
  }

  var passed = Set<Code>()
  var standing = Standing {
    credited: Set(),
    next_term: current_term + 1,
    limits: Limits { usual: limit },
  }

  for code in codes {
    newest_first = [0, 1, 2].filter_map(ago => letters.get((code, current_term - ago)))
    if newest_first.any(letter => passing_letters.has(letter)) { passed.add(code) }
    if passed.has(code) or newest_first.first() == "IP" { standing.credited.add(code) }
  }

  Enrolled { person, targets, passed, standing }
}

// Each limit replaces another, and one more is set and deleted.
fn Enrolled.limit_at_random(edit self, edit rng: Rng) {
  @standing.limits.overrides = cases.random_overrides(edit rng, @standing.next_term)
  for when, limit in @standing.limits.overrides {
    for sent in [rng.below(4), limit] { expect @person.set_limit("{when}", sent).status() == 204 }
  }

  spare = Season.all.first_where(season => not @standing.limits.overrides.has(:season(season)))
    else return
  _ = @person.set_limit(spare.name, 0)
  expect @person.delete_limit(spare.name).status() == 204
}

// ## A whole school

// The schools are numbered, and the later ones retire courses.
pub const school_count = 70

const first_to_retire = 40

// Enters a random catalog, and enrolls a student with plain passes and three with any grades. The
// last of them has limits by season and by term.
pub fn with_random_school(seed: Int, scene: fn(Catalog, [Enrolled])) {
  Case { catalog: wanted, standing, targets } = Shape.plain.draw(seed)
  with_server(() => {
    current_term = standing.next_term - 1
    _ = set_term(registrar(), "{terms.name(current_term)}")
    science = add_person("science", :department).client
    var catalog = enter(science, wanted)
    ann = add_student("ann", standing.limits.usual, targets)
    for code in standing.credited { _ = grade(registrar(), ann.id, code, "C", "1990-fall") }

    var rng = random.new(-1 - seed)
    var enrolled: List<Enrolled> = [
      Enrolled { person: ann, targets: targets.sorted(), passed: standing.credited, standing },
    ]
    for name in ["bo", "cy", "di"] {
      enrolled.push(enroll_at_random(edit rng, name, catalog.keys(), current_term))
    }

    enrolled[3].limit_at_random(edit rng)
    if seed >= first_to_retire {
      // The courses that one student has credit for, and one more.
      codes = enrolled[1].standing.credited.keys() + cases.some_of(edit rng, catalog.keys(), 1)
      try_retiring(science, edit catalog, codes)
    }

    scene(catalog, enrolled)
  })
}

// ## What a student should be told

pub fn Enrolled.best_finish(self, catalog: Catalog) -> Term? {
  model.soonest_finish(catalog, @standing, @targets)
}

pub fn Enrolled.earliest(self, catalog: Catalog, code: Code) -> Term? {
  if @standing.credited.has(code) { return none }
  model.earliest(catalog, @standing, [code])
}

// Returns the plan's schedule.
pub fn expect_plan(catalog: Catalog, student: Enrolled, plan: ShownPlan) -> Schedule {
  Enrolled { targets, passed, standing, .. } = student
  schedule = plan.schedule()
  case = Case { catalog, standing, targets }
  expect case.is_valid_plan(schedule)
  expect waste.with_earlier_seat(case, schedule) is none
  expect waste.with_one_for_several(case, schedule, most: schedule.size) is none

  expect plan.finishes?.term == schedule.values().max()
  expect (plan.finishes?.term else standing.next_term - 1) == student.best_finish(catalog)
  expect plan.is_shortest
  expect plan.assumes_passing == standing.credited.difference(passed).keys().sorted()
  expect plan.targets == targets.filter_map(course => {
    ShownTarget { course, earliest: terms.name(try student.earliest(catalog, course)) }
  })

  schedule
}

pub fn expect_no_plan(catalog: Catalog, student: Enrolled, reply: Reply) {
  retired = student.targets.filter(code => {
    catalog[code].is_retired and not student.standing.credited.has(code)
  })

  expect if retired.is_empty() { is_over_limit(reply) } else { needs_retired(reply, retired) }
}
