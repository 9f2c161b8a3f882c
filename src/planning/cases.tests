// Draws catalogs and students to try the planner on. A seed always gives the same case.
import random { Rng }
import ./courses { Catalog, Choice, Code, Course, Schedule, Standing }
import ./limits { Limits, When }
import ./rules
import ./terms { Season, Term }

pub data Case { catalog: Catalog, standing: Standing, targets: List<Code> }

// Whether it keeps every rule of a plan, by the checks that are proved.
pub fn Case.is_valid_plan(self, schedule: Schedule) -> Bool {
  rules.check_possible(@catalog, @standing, schedule)
    and rules.check_reaches(@standing, schedule, @targets)
    and rules.check_limit(schedule, @standing.limits)
}

// The two kinds of degree are too large for the slow planner.
pub type Shape =
  | plain
  | limited
  | scarce
  | retired
  | retired_and_limited
  | branching
  | degree
  | hub_degree

pub fn Shape.draw(self, seed: Int) -> Case {
  match self {
    :plain => plain_case(seed)
    :limited => limited_case(seed)
    :scarce => scarce_case(seed)
    :retired => with_retired(plain_case(seed), seed)
    :retired_and_limited => with_retired(limited_case(seed), seed)
    :branching => branching_case(seed)
    :degree => random_degree(seed)
    :hub_degree => hub_degree(seed)
  }
}

pub fn some_of(edit rng: Rng, codes: [Code], count: Int) -> List<Code> {
  var shuffled = copy codes
  rng.shuffle(edit shuffled)
  shuffled.first_items(count)
}

// Two to eight courses, and a student with one limit for every term. Most prerequisites are earlier
// courses, but some make cycles.
fn plain_case(seed: Int) -> Case {
  var rng = random.new(seed), catalog = Catalog()
  codes = List.filled_by(2 + rng.below(7), at => "C{at}")
  next_term = 8_000 + rng.below(4)
  for at, code in codes {
    var course = Course { seasons: Season.all.filter(_ => rng.below(5) < 3) }
    if course.seasons.is_empty() and rng.below(10) > 0 { course.seasons.push(:fall) }
    for _ in 0..rng.below(3) { course.canceled.add(next_term + rng.below(8)) }
    for _ in 0..rng.below(3) {
      choice =
        some_of(edit rng, if rng.below(8) == 0 { codes } else { codes[..at] }, 1 + rng.below(3))
      if not choice.is_empty() { course.prerequisites.push(choice) }
    }

    catalog[code] = course
  }

  group = some_of(edit rng, codes, rng.below(4))
  for code, edit course in catalog {
    if group.has(code) { course.together = group.filter(other => other != code) }
  }

  credited = Set.of(some_of(edit rng, codes, rng.below(3)))
  targets = some_of(edit rng, codes, 1 + rng.below(codes.size))
  limits = Limits { usual: 1 + rng.below(3) }
  Case { catalog, standing: Standing { credited, next_term, limits }, targets }
}

// Some seasons are off or have another limit, and so do some of the next twelve terms.
pub fn random_overrides(edit rng: Rng, next_term: Term) -> Map<When, Int> {
  var overrides = Map<When, Int>()
  for season in Season.all {
    if rng.below(2) == 0 {
      overrides[:season(season)] = if rng.below(3) > 0 { 0 } else { 1 + rng.below(3) }
    }
  }

  for _ in 0..rng.below(9) { overrides[:term(next_term + rng.below(12))] = rng.below(4) }
  overrides
}

// The same case as `plain_case` draws, for a student who has limits by season and by term.
fn limited_case(seed: Int) -> Case {
  var case = plain_case(seed), rng = random.new(1_000_000 + seed)
  case.standing.limits.overrides = random_overrides(edit rng, case.standing.next_term)
  case
}

// Most seasons are off, so courses compete for a few terms that have small limits of their own.
fn scarce_case(seed: Int) -> Case {
  var case = plain_case(seed), rng = random.new(2_000_000 + seed)
  edit overrides = case.standing.limits.overrides
  for season in Season.all {
    if rng.below(4) > 0 { overrides[:season(season)] = 0 }
  }

  for _ in 0..3 + rng.below(8) {
    overrides[:term(case.standing.next_term + rng.below(12))] = 1 + rng.below(2)
  }

  case
}

// Retires one or two courses, whether or not others depend on them.
fn with_retired(take drawn: Case, seed: Int) -> Case {
  var case = drawn, rng = random.new(3_000_000 + seed)
  for code in some_of(edit rng, case.catalog.keys(), 1 + rng.below(2)) {
    case.catalog[code].is_retired = true
  }

  case
}

// A few targets, whose alternatives are often each other's too. Some of those need others or are in
// a group, and some students have limits by season and by term.
fn branching_case(seed: Int) -> Case {
  var rng = random.new(4_000_000 + seed), catalog = Catalog()
  lower = 4 + rng.below(5)
  codes = List.filled_by(lower + 2 + rng.below(3), at => "C{at}")
  for at, code in codes {
    var course = Course { seasons: [:fall, :spring] }
    if rng.below(4) == 0 { course.seasons.remove(rng.below(2)) }
    for _ in 0..if at < lower { rng.below(5) / 2 } else { 1 + rng.below(3) } {
      named = if rng.below(4) == 0 { at } else { min(at, lower) }
      choice = some_of(edit rng, codes[..named], 1 + rng.below(3))
      if not choice.is_empty() { course.prerequisites.push(choice) }
    }

    catalog[code] = course
  }

  if rng.below(3) == 0 {
    pair = some_of(edit rng, codes, 2)
    for code in pair { catalog[code].together = pair.filter(other => other != code) }
  }

  var limits = Limits { usual: 1 + rng.below(4) }
  if rng.below(4) == 0 { limits.overrides = random_overrides(edit rng, 8_003) }
  credited = Set.of(some_of(edit rng, codes, rng.below(2)))
  Case {
    catalog,
    standing: Standing { credited, next_term: 8_003, limits },
    targets: codes[lower..],
  }
}

// A degree: 30 targets among 80 courses in four levels, which run in the fall, the spring or both.
fn random_degree(seed: Int) -> Case {
  var rng = random.new(seed), catalog = Catalog()
  codes = List.filled_by(80, at => "C{at}")
  for at, code in codes {
    var course = Course { seasons: [:fall, :spring] }
    if rng.below(2) == 0 { course.seasons.remove(rng.below(2)) }
    level = at / 20
    for _ in 0..if level == 0 { 0 } else { 1 + rng.below(2) } {
      course.prerequisites.push(some_of(edit rng, codes[..level * 20], 1 + rng.below(3)))
    }

    // Every tenth course is a lab, with a lecture just before it.
    if at % 10 == 8 { course.together = [codes[at + 1]] }
    if at % 10 == 9 {
      course = Course { seasons: [:fall, :spring], together: [codes[at - 1]] }
    }

    catalog[code] = course
  }

  targets = some_of(edit rng, codes, 30)
  limits = Limits { usual: 3 + rng.below(4) }
  Case { catalog, standing: Standing { credited: Set(), next_term: 8_003, limits }, targets }
}

// Ten to 29 targets, each of which needs a course of its own or one of a few that are shared. Some
// of those run once a year, or need another first.
fn hub_degree(seed: Int) -> Case {
  var rng = random.new(5_000_000 + seed), catalog = Catalog()
  for code in ["P", "Q"] { catalog[code] = Course { seasons: [:fall, :spring] } }
  hubs = List.filled_by(1 + rng.below(3), at => "Z{at}")
  for code in hubs {
    var hub = Course { seasons: [:fall, :spring] }
    if rng.below(2) == 0 { hub.seasons.remove(rng.below(2)) }
    if rng.below(2) == 0 { hub.prerequisites.push(["Q"]) }
    catalog[code] = hub
  }

  first: List<Choice> = if rng.below(2) == 0 { [["P"]] } else { [] }
  targets = List.filled_by(10 + rng.below(20), at => "T{at}")
  for at, code in targets {
    catalog["A{at}"] = Course { seasons: [:fall, :spring], prerequisites: copy first }
    choice = ["A{at}"] + some_of(edit rng, hubs, 1)
    catalog[code] = Course { seasons: [:fall, :spring], prerequisites: [choice] }
  }

  limits = Limits { usual: 2 + rng.below(4) }
  Case { catalog, standing: Standing { credited: Set(), next_term: 8_003, limits }, targets }
}
