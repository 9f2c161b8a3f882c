// Looks for waste in a plan, by trying every change that would show some. It knows nothing of how
// plans are found, and judges each change by the checks that are proved.
import ./cases { Case }
import ./courses { Code, Schedule }

// Returns a valid plan that has one course, with what's left of its group, in an earlier term.
pub fn with_earlier_seat(case: Case, schedule: Schedule) -> Schedule? {
  for code, term in schedule {
    group = case.catalog[code].together.filter(other => schedule.has(other)) + [code]
    var changed = copy schedule
    for earlier in case.standing.next_term..term {
      for member in group { changed[member] = earlier }
      if case.is_valid_plan(changed) { return changed }
    }
  }

  none
}

// Returns a valid plan that ends no later, made by taking two or more courses out and putting one
// in, which may be one of those. Apart from that one, it tries taking out up to `most`.
pub fn with_one_for_several(case: Case, schedule: Schedule, most: Int) -> Schedule? {
  finish = try schedule.values().max()
  var choices: List<List<Code>> = [[]]
  for code in schedule.keys().filter(code => not case.targets.has(code)) {
    choices.append(choices.filter(out => out.size < most).map(out => out + [code]))
  }

  for out in choices {
    var rest = copy schedule
    rest.retain((code, _) => not out.has(code))
    for code, course in case.catalog {
      var changed = copy rest
      for term in case.standing.next_term..=finish {
        if not course.runs_in(term) { continue }
        changed[code] = term
        if changed.size < schedule.size and case.is_valid_plan(changed) { return changed }
      }
    }
  }

  none
}
