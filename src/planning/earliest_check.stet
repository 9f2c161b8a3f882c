// Checks the earliest terms that `Graph.soonest` finds. It tells, in one pass over a schedule, that
// no other has any of its courses sooner, or has a course that's said to be out of reach.
import ./courses { Catalog, Code, Course, Schedule, Standing }
import ./rules
import ./terms { Season, Term }

// What a search says of some courses: the soonest term for each, or that it can never be taken.
pub data Reach { terms: Schedule, stranded: Set<Code> = Set() }

pub spec fn allows(found: Reach, code: Code, term: Term) -> Bool {
  not found.stranded.has(code) and (not found.terms.has(code) or found.terms[code] <= term)
}

// No possible schedule has one of these courses in an earlier term, or a stranded one at all.
pub spec fn is_unbeaten(catalog: Catalog, standing: Standing, found: Reach) -> Bool {
  every other: Schedule {
    if rules.is_possible(catalog, standing, other) {
      every code, term in other { allows(found, code, term) }
    }
  }
}

// Returns true if each course in `found` is held back, in every earlier term, by an offering, a
// term off or a prerequisite's own term. A stranded course has to be held back for ever.
pub fn check_unbeaten(catalog: Catalog, standing: Standing, found: Reach) -> Bool {
  claim if result { is_unbeaten(catalog, standing, found) }

  is_held = found.terms.all((code, term) => check_held_back(catalog, standing, found, code, term))
    and found.stranded.all(code => check_stranded(catalog, standing, found, code))
  if is_held {
    proof tight_is_unbeaten(catalog, standing, found)
  }

  is_held
}

fn check_held_back(
  catalog: Catalog,
  standing: Standing,
  found: Reach,
  code: Code,
  term: Term,
) -> Bool {
  claim if result { is_held_back(catalog, standing, found, code, term) }

  // Prerequisites stay met, so only the group's last offering before `term` has to be ruled out.
  course = catalog.get(code) else return false
  for sooner in reverse standing.next_term..term {
    if group_runs(catalog, standing, course, sooner) {
      return not group_may_be_ready(catalog, standing, found, course, sooner)
    }
  }

  true
}

fn check_stranded(catalog: Catalog, standing: Standing, found: Reach, code: Code) -> Bool {
  claim if result { is_stranded(catalog, standing, found, code) }

  // Either it needs another that's stranded, or its last offering comes before it's ready.
  course = catalog.get(code) else return false
  if not group_may_be_ready(catalog, standing, found, course, Int.max_value()) { return true }
  regular = standing.limits.regular_from(standing.next_term)
  not course.seasons.any(season => group_recurs(catalog, standing, course, season))
    and check_held_back(catalog, standing, found, code, regular)
}

// Whether all that's left of the group comes round in this season, and it's not a season off.
fn group_recurs(catalog: Catalog, standing: Standing, course: Course, season: Season) -> Bool {
  course.recurs_in(season)
    and standing.limits.in_season(season) > 0
    and course.together.all(code => {
      standing.credited.has(code)
        or (catalog.get(code) is some(partner) and partner.recurs_in(season))
    })
}

fn group_runs(catalog: Catalog, standing: Standing, course: Course, term: Term) -> Bool {
  course.runs_in(term) and standing.limits.in_term(term) > 0 and course.together.all(code => {
    standing.credited.has(code) or (catalog.get(code) is some(partner) and partner.runs_in(term))
  })
}

fn group_may_be_ready(
  catalog: Catalog,
  standing: Standing,
  found: Reach,
  course: Course,
  term: Term,
) -> Bool {
  may_be_ready(standing, found, course, term) and course.together.all(code => {
    standing.credited.has(code)
      or (catalog.get(code) is some(partner) and may_be_ready(standing, found, partner, term))
  })
}

// A course that `found` says nothing about could have been taken at any time.
fn may_be_ready(standing: Standing, found: Reach, course: Course, term: Term) -> Bool {
  course.prerequisites.all(choice => choice.any(code => {
    standing.credited.has(code)
      or if found.terms.get(code) is some(taken) {
        taken < term
      } else {
        not found.stranded.has(code)
      }
  }))
}

// ## Why that's enough

spec fn is_held_back(
  catalog: Catalog,
  standing: Standing,
  found: Reach,
  code: Code,
  term: Term,
) -> Bool {
  catalog.get(code) is some(course) and every sooner in standing.next_term..term {
    not group_runs(catalog, standing, course, sooner)
      or not group_may_be_ready(catalog, standing, found, course, sooner)
  }
}

spec fn is_stranded(catalog: Catalog, standing: Standing, found: Reach, code: Code) -> Bool {
  catalog.get(code) is some(course) and every term: Term {
    term < standing.next_term
      or not group_runs(catalog, standing, course, term)
      or not group_may_be_ready(catalog, standing, found, course, term)
  }
}

spec fn is_tight(catalog: Catalog, standing: Standing, found: Reach) -> Bool {
  (every code, term in found.terms { is_held_back(catalog, standing, found, code, term) })
    and every code in found.stranded { is_stranded(catalog, standing, found, code) }
}

proof fn tight_is_unbeaten(catalog: Catalog, standing: Standing, found: Reach) {
  require is_tight(catalog, standing, found)
  claim is_unbeaten(catalog, standing, found)

  prove every other: Schedule {
    if rules.is_possible(catalog, standing, other) {
      every code, term in other { allows(found, code, term) }
    }
  } by {
    if rules.is_possible(catalog, standing, other) {
      prove every code, term in other { allows(found, code, term) } by {
        unbeaten_before(catalog, standing, found, other, term + 1)
      }
    }
  }
}

// By induction on the term: if `other` is nowhere ahead before some term, then whatever it takes in
// that term has its prerequisites met in `found` too, and so wasn't held back.
proof fn unbeaten_before(
  catalog: Catalog,
  standing: Standing,
  found: Reach,
  other: Schedule,
  end: Int,
) {
  require is_tight(catalog, standing, found), rules.is_possible(catalog, standing, other)
  claim every code, term in other { term >= end or allows(found, code, term) }
  decreases end - standing.next_term

  if end > standing.next_term {
    unbeaten_before(catalog, standing, found, other, end - 1)
    prove every code, term in other { term >= end or allows(found, code, term) } by {
      if term == end - 1 { not_held_back(catalog, standing, found, other, code, term) }
    }
  }
}

proof fn not_held_back(
  catalog: Catalog,
  standing: Standing,
  found: Reach,
  other: Schedule,
  code: Code,
  term: Term,
) {
  require rules.is_possible(catalog, standing, other), other.get(code) == term
  require every earlier, taken in other { taken >= term or allows(found, earlier, taken) }

  claim catalog.get(code) is some(course)
    and group_runs(catalog, standing, course, term)
    and group_may_be_ready(catalog, standing, found, course, term)
}
