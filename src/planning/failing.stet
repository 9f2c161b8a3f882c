// Where a student would stand after failing one course, if all else went to plan until then.
import ./courses { Code, Schedule, Standing }
import ./terms { Term }

// For a course that's in progress, which `standing` supposes will be passed.
pub fn after_current(standing: Standing, failed: Code) -> Standing {
  claim result.next_term == standing.next_term and identical(result.limits, standing.limits)
  claim every code: Code {
    result.credited.has(code) == (standing.credited.has(code) and code != failed)
  }

  var credited = copy standing.credited
  credited.retain(code => code != failed)
  Standing { credited, next_term: standing.next_term, limits: standing.limits }
}

// For a course that `schedule` has in `term`.
pub fn after_planned(standing: Standing, schedule: Schedule, failed: Code, term: Term) -> Standing {
  claim result.next_term == term + 1 and identical(result.limits, standing.limits)
  claim every code: Code {
    result.credited.has(code)
      == (code != failed
        and (standing.credited.has(code) or (schedule.get(code) is some(taken) and taken <= term)))
  }

  var credited = copy standing.credited
  for code, taken in schedule {
    invariant every other: Code {
      credited.has(other)
        == (standing.credited.has(other)
          or (not _rest.has(other) and schedule.get(other) is some(then) and then <= term))
    }

    if taken <= term { credited.add(code) }
  }

  after_current(Standing { credited, next_term: term + 1, limits: standing.limits }, failed)
}
