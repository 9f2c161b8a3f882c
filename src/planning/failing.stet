// Where a student would stand after failing one course, if all else went to plan until then.
import ./courses { Code, Schedule, Standing }
import ./terms { Term }

// For a course that's in progress, which `standing` supposes will be passed.
pub fn after_current(standing: Standing, failed: Code) -> Standing {
  claim result.next_term == standing.next_term and identical(result.limits, standing.limits)
  claim every code: Code {
    result.passed.has(code) == (standing.passed.has(code) and code != failed)
  }

  var passed = copy standing.passed
  passed.retain(code => code != failed)
  Standing { passed, next_term: standing.next_term, limits: standing.limits }
}

// For a course that `schedule` has in `term`.
pub fn after_planned(standing: Standing, schedule: Schedule, failed: Code, term: Term) -> Standing {
  claim result.next_term == term + 1 and identical(result.limits, standing.limits)
  claim every code: Code {
    result.passed.has(code)
      == (code != failed
        and (standing.passed.has(code) or (schedule.get(code) is some(taken) and taken <= term)))
  }

  var passed = copy standing.passed
  for code, taken in schedule {
    invariant every other: Code {
      passed.has(other)
        == (standing.passed.has(other)
          or (not _rest.has(other) and schedule.get(other) is some(then) and then <= term))
    }

    if taken <= term { passed.add(code) }
  }

  after_current(Standing { passed, next_term: term + 1, limits: standing.limits }, failed)
}
