// The earliest term in which a student could take a course, if they had no limits but their terms
// off.
import ./courses { Catalog, Code, Schedule, Standing }
import ./earliest_check { Reach }
import ./graph { Graph }
import ./rules
import ./terms { Term }

pub data Unreachable { codes: List<Code> }

// There's a way to take the course in that term, and none that's sooner.
pub spec fn is_earliest(catalog: Catalog, standing: Standing, code: Code, term: Term) -> Bool {
  (any way: Schedule {
    rules.is_possible(catalog, standing, way) and way.get(code) == term
  })
    and every way: Schedule {
      if rules.is_possible(catalog, standing, way) and way.get(code) is some(taken) {
        term <= taken
      }
    }
}

// There's no way to take the course at all.
pub spec fn is_out_of_reach(catalog: Catalog, standing: Standing, code: Code) -> Bool {
  every way: Schedule {
    if rules.is_possible(catalog, standing, way) { not way.has(code) }
  }
}

// Returns the earliest term for each target that's still to be taken, and for each course that
// could lead to one. It leaves out any that the student has no way to, because of retired courses
// or their terms off.
pub fn within_reach(catalog: Catalog, standing: Standing, targets: [Code]) -> Schedule {
  claim every code in targets {
    if result.get(code) is some(term) {
      not standing.credited.has(code) and is_earliest(catalog, standing, code, term)
    } else {
      standing.credited.has(code) or is_out_of_reach(catalog, standing, code)
    }
  }

  checked(catalog, standing, targets, propose(catalog, standing, targets))
}

// For checking an edit of the curriculum. It fails if a target, or a course that could lead to one,
// can never be taken and isn't retired. Otherwise it returns a way to take them all.
pub fn must_reach_all(catalog: Catalog, standing: Standing, targets: [Code]) -> Schedule {
  claim if succeeds {
    rules.is_possible(catalog, standing, result) and every code in targets {
      standing.credited.has(code) or result.has(code) or rules.is_retired(catalog, code)
    }
  }

  claim if succeeds {
    earliest_check.is_unbeaten(catalog, standing, Reach { terms: result })
  }

  found = propose(catalog, standing, targets)
  lost = found.stranded.keys().filter(code => not courses.find(catalog, code).is_retired)
  if not lost.is_empty() { fail Unreachable { codes: lost.sorted() } }
  checked(catalog, standing, targets, found)
}

fn propose(catalog: Catalog, standing: Standing, targets: [Code]) -> Reach {
  paths = Graph(catalog, standing, targets)
  found = paths.schedule(paths.soonest(paths.nothing_taken(), standing.next_term))
  stranded = paths.units.flat_map(unit => unit.codes.filter(code => not found.has(code)))
  Reach { terms: found, stranded: Set.of(stranded) }
}

fn checked(catalog: Catalog, standing: Standing, targets: [Code], take found: Reach) -> Schedule {
  is_right = rules.check_possible(catalog, standing, found.terms)
    and targets.all(
      code => standing.credited.has(code) or found.terms.has(code) or found.stranded.has(code)
    )
    and earliest_check.check_unbeaten(catalog, standing, found)
  if not is_right { panic("the search for the earliest terms broke a rule") }
  found.terms
}
