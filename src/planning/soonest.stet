// How to tell, in one pass over a schedule, that no other has any of its courses sooner.
import ./courses { Catalog, Code, Course, Schedule, Standing }
import ./rules
import ./terms { Term }

// No possible schedule has one of these courses in an earlier term.
pub spec fn is_unbeaten(catalog: Catalog, standing: Standing, found: Schedule) -> Bool {
  every other: Schedule {
    if rules.is_possible(catalog, standing, other) {
      every code, term in other { not found.has(code) or found[code] <= term }
    }
  }
}

// Returns true if each course in `found` is held back, in every earlier term, by an offering or by
// a prerequisite's own term.
pub fn check_unbeaten(catalog: Catalog, standing: Standing, found: Schedule) -> Bool {
  claim if result { is_unbeaten(catalog, standing, found) }

  is_held = found.all((code, term) => check_held_back(catalog, standing, found, code, term))
  if is_held {
    proof tight_is_unbeaten(catalog, standing, found)
  }

  is_held
}

fn check_held_back(
  catalog: Catalog,
  standing: Standing,
  found: Schedule,
  code: Code,
  term: Term,
) -> Bool {
  claim if result { is_held_back(catalog, standing, found, code, term) }

  // Prerequisites stay met, so only the group's last offering before `term` has to be ruled out.
  course = catalog.get(code) else return false
  for sooner in reverse standing.next_term..term {
    if group_runs(catalog, standing, course, sooner) {
      return not group_may_be_ready(catalog, standing, found, course, sooner)
    }
  }

  true
}

fn group_runs(catalog: Catalog, standing: Standing, course: Course, term: Term) -> Bool {
  course.runs_in(term) and course.together.all(code => {
    standing.passed.has(code) or (catalog.get(code) is some(partner) and partner.runs_in(term))
  })
}

fn group_may_be_ready(
  catalog: Catalog,
  standing: Standing,
  found: Schedule,
  course: Course,
  term: Term,
) -> Bool {
  may_be_ready(standing, found, course, term) and course.together.all(code => {
    standing.passed.has(code)
      or (catalog.get(code) is some(partner) and may_be_ready(standing, found, partner, term))
  })
}

// A course that `found` says nothing about could have been taken at any time.
fn may_be_ready(standing: Standing, found: Schedule, course: Course, term: Term) -> Bool {
  course.prerequisites.all(choice => choice.any(code => {
    standing.passed.has(code) or not (found.get(code) is some(taken) and taken >= term)
  }))
}

// ## Why that's enough

spec fn is_held_back(
  catalog: Catalog,
  standing: Standing,
  found: Schedule,
  code: Code,
  term: Term,
) -> Bool {
  catalog.get(code) is some(course) and every sooner in standing.next_term..term {
    not group_runs(catalog, standing, course, sooner)
      or not group_may_be_ready(catalog, standing, found, course, sooner)
  }
}

spec fn is_tight(catalog: Catalog, standing: Standing, found: Schedule) -> Bool {
  every code, term in found { is_held_back(catalog, standing, found, code, term) }
}

proof fn tight_is_unbeaten(catalog: Catalog, standing: Standing, found: Schedule) {
  require is_tight(catalog, standing, found)
  claim is_unbeaten(catalog, standing, found)

  prove every other: Schedule {
    if rules.is_possible(catalog, standing, other) {
      every code, term in other { not found.has(code) or found[code] <= term }
    }
  } by {
    if rules.is_possible(catalog, standing, other) {
      prove every code, term in other { not found.has(code) or found[code] <= term } by {
        unbeaten_before(catalog, standing, found, other, term + 1)
      }
    }
  }
}

// By induction on the term: if `other` is nowhere ahead before some term, then whatever it takes in
// that term has its prerequisites met in `found` too, and so wasn't held back.
proof fn unbeaten_before(
  catalog: Catalog,
  standing: Standing,
  found: Schedule,
  other: Schedule,
  end: Int,
) {
  require is_tight(catalog, standing, found), rules.is_possible(catalog, standing, other)
  claim every code, term in other { term >= end or not found.has(code) or found[code] <= term }
  decreases end - standing.next_term

  if end > standing.next_term {
    unbeaten_before(catalog, standing, found, other, end - 1)
    prove every code, term in other {
      term >= end or not found.has(code) or found[code] <= term
    } by {
      if term == end - 1 { not_held_back(catalog, standing, found, other, code, term) }
    }
  }
}

proof fn not_held_back(
  catalog: Catalog,
  standing: Standing,
  found: Schedule,
  other: Schedule,
  code: Code,
  term: Term,
) {
  require rules.is_possible(catalog, standing, other), other.get(code) == term
  require every earlier, taken in other {
    taken >= term or not found.has(earlier) or found[earlier] <= taken
  }

  claim catalog.get(code) is some(course)
    and group_runs(catalog, standing, course, term)
    and group_may_be_ready(catalog, standing, found, course, term)
}
