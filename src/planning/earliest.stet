// The earliest term in which a student could take a course, if they had no course limit.
import ./courses { Catalog, Code, Schedule, Standing }
import ./graph { Graph }
import ./rules
import ./soonest
import ./terms { Term }

pub data Unreachable { codes: List<Code> }

// There's a way to take the course in that term, and none that's sooner.
pub spec fn is_earliest(catalog: Catalog, standing: Standing, code: Code, term: Term) -> Bool {
  (any way: Schedule {
    rules.is_possible(catalog, standing, way) and way.get(code) == term
  })
    and every way: Schedule {
      if rules.is_possible(catalog, standing, way) and way.get(code) is some(taken) {
        term <= taken
      }
    }
}

// Returns the earliest term for each target that hasn't been passed, and for each course that could
// lead to one. Fails if any of those can never be taken.
pub fn schedule(catalog: Catalog, standing: Standing, targets: [Code]) -> Schedule {
  claim if succeeds {
    rules.is_possible(catalog, standing, result) and rules.reaches(standing, result, targets)
  }

  claim if succeeds { soonest.is_unbeaten(catalog, standing, result) }

  paths = Graph(catalog, standing, targets)
  found = paths.schedule(paths.soonest(paths.nothing_taken(), standing.next_term))
  stranded = paths.units.flat_map(unit => unit.codes.filter(code => not found.has(code)))
  if not stranded.is_empty() { fail Unreachable { codes: stranded.sorted() } }

  is_right = rules.check_possible(catalog, standing, found)
    and rules.check_reaches(standing, found, targets)
    and soonest.check_unbeaten(catalog, standing, found)
  if not is_right { panic("the search for the earliest terms broke a rule") }
  found
}

// The same, for a catalog that only edits have changed. They keep every course within a new
// student's reach, and neither a pass nor a cancellation can put one out of it.
pub fn in_saved_catalog(catalog: Catalog, standing: Standing, targets: [Code]) -> Schedule {
  claim every code in targets {
    if result.get(code) is some(term) {
      not standing.passed.has(code) and is_earliest(catalog, standing, code, term)
    } else {
      standing.passed.has(code)
    }
  }

  schedule(catalog, standing, targets) catch _ { panic("a saved course is out of reach") }
}
