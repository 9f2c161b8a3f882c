// The rules of a plan, first in the spec's words, and then as checks that are proved to agree.
// Nothing here knows how a plan is found.
import ./courses { Catalog, Code, Course, Schedule, Standing }
import ./limits { Limits, limit_in }
import ./terms { Term }

// ## The rules

// Term 0 is a winter, and there are four to a year.
pub spec fn is_offered(course: Course, term: Term) -> Bool {
  (any season in course.seasons { Int(season) == term.floor_mod(4) })
    and not course.canceled.has(term)
    and not course.is_retired
}

pub spec fn is_retired(catalog: Catalog, code: Code) -> Bool {
  catalog.get(code) is some(course) and course.is_retired
}

pub spec fn is_done_before(standing: Standing, schedule: Schedule, code: Code, term: Term) -> Bool {
  standing.credited.has(code) or (schedule.get(code) is some(taken) and taken < term)
}

pub spec fn prerequisites_met(
  standing: Standing,
  schedule: Schedule,
  course: Course,
  term: Term,
) -> Bool {
  every choice in course.prerequisites {
    any code in choice { is_done_before(standing, schedule, code, term) }
  }
}

pub spec fn shares_term(
  standing: Standing,
  schedule: Schedule,
  course: Course,
  term: Term,
) -> Bool {
  every partner in course.together {
    standing.credited.has(partner) or schedule.get(partner) == term
  }
}

// Whether a student could follow this schedule if they had no limits but their terms off.
pub spec fn is_possible(catalog: Catalog, standing: Standing, schedule: Schedule) -> Bool {
  every code, term in schedule {
    catalog.get(code) is some(course)
      and term >= standing.next_term
      and not standing.credited.has(code)
      and limit_in(standing.limits, term) > 0
      and is_offered(course, term)
      and prerequisites_met(standing, schedule, course, term)
      and shares_term(standing, schedule, course, term)
  }
}

pub spec fn reaches(standing: Standing, schedule: Schedule, targets: [Code]) -> Bool {
  every target in targets { standing.credited.has(target) or schedule.has(target) }
}

pub spec fn is_within_limit(schedule: Schedule, limits: Limits) -> Bool {
  every _, term in schedule {
    schedule.values().count(each => each == term) <= limit_in(limits, term)
  }
}

// The harm that mustn't happen: a student loses a way forward because courses that they've passed
// are retired.
pub proof fn a_pass_outlasts_retirement(before: Catalog, after: Catalog, standing: Standing) {
  require every code, course in before {
    after.get(code) is some(changed)
      and identical(changed, Course { ..course, is_retired: changed.is_retired })
      and (changed.is_retired == course.is_retired or standing.credited.has(code))
  }

  claim every way: Schedule {
    if is_possible(before, standing, way) { is_possible(after, standing, way) }
  }
}

// ## The checks

pub fn check_possible(catalog: Catalog, standing: Standing, schedule: Schedule) -> Bool {
  claim result == is_possible(catalog, standing, schedule)

  schedule.all((code, term) => {
    course = catalog.get(code) else return false
    term >= standing.next_term
      and not standing.credited.has(code)
      and standing.limits.in_term(term) > 0
      and course.runs_in(term)
      and check_prerequisites(standing, schedule, course, term)
      and course.together.all(other => standing.credited.has(other) or schedule.get(other) == term)
  })
}

fn check_prerequisites(standing: Standing, schedule: Schedule, course: Course, term: Term) -> Bool {
  claim result == prerequisites_met(standing, schedule, course, term)

  course.prerequisites.all(choice => choice.any(code => {
    standing.credited.has(code) or (schedule.get(code) is some(taken) and taken < term)
  }))
}

pub fn check_reaches(standing: Standing, schedule: Schedule, targets: [Code]) -> Bool {
  claim result == reaches(standing, schedule, targets)

  targets.all(target => standing.credited.has(target) or schedule.has(target))
}

pub fn check_limit(schedule: Schedule, limits: Limits) -> Bool {
  claim result == is_within_limit(schedule, limits)

  taken = schedule.values()
  var loads = Map<Term, Int>()
  for at, term in taken {
    invariant every other: Term {
      (loads.get(other) else 0) == taken[..at].count(each => each == other)
    }

    loads.increment(term)
  }

  taken.all(term => (loads.get(term) else 0) <= limits.in_term(term))
}
