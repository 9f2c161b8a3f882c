// The earliest term in which a student could take a course, if they had no course limit.
import ./courses { Catalog, Code, Schedule, Standing }
import ./graph { Graph }
import ./rules
import ./soonest

pub data Unreachable { codes: List<Code> }

// Returns the earliest term for each target that hasn't been passed, and for each course that could
// lead to one. Fails if any of those can never be taken.
pub fn schedule(catalog: Catalog, standing: Standing, targets: [Code]) -> Schedule {
  claim if succeeds {
    rules.is_possible(catalog, standing, result) and rules.reaches(standing, result, targets)
  }

  claim if succeeds { soonest.is_unbeaten(catalog, standing, result) }

  paths = Graph(catalog, standing, targets)
  found = paths.schedule(paths.soonest(paths.nothing_taken(), standing.next_term))
  stranded = paths.units.flat_map(unit => unit.codes.filter(code => not found.has(code)))
  if not stranded.is_empty() { fail Unreachable { codes: stranded.sorted() } }

  is_right = rules.check_possible(catalog, standing, found)
    and rules.check_reaches(standing, found, targets)
    and soonest.check_unbeaten(catalog, standing, found)
  if not is_right { panic("the search for the earliest terms broke a rule") }
  found
}

// The same, for a catalog that only edits have changed. They keep every course within a new
// student's reach, and neither a pass nor a cancellation can put one out of it.
pub fn in_saved_catalog(catalog: Catalog, standing: Standing, targets: [Code]) -> Schedule {
  schedule(catalog, standing, targets) catch _ { panic("a saved course is out of reach") }
}
