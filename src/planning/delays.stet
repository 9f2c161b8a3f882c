// How a change to the offerings would delay one student.
import ./courses { Catalog, Code, Standing }
import ./earliest
import ./plans
import ./terms { Term, is_before }

pub data Slip { from: Term, to: Term }

pub data Delay {
  finish: Slip?,                // If the student's plan would finish later.
  targets: List<(Code, Slip)>,  // Each target whose earliest term would be later.
  is_certain: Bool,             // It's false if either plan isn't known to be the shortest.
}

// Returns none if the student wouldn't be delayed. Both plans are drafted just as the student's
// own would be, so this is the change that they would see.
pub fn between(
  before: Catalog,
  after: Catalog,
  standing: Standing,
  targets: [Code],
  limit: Int,
) -> Delay? {
  first = earliest.in_saved_catalog(before, standing, targets)
  second = earliest.in_saved_catalog(after, standing, targets)
  later = targets.filter_map(code => (code, try slip(first.get(code), second.get(code))))

  // A student whose limit allows no plan has only their earliest terms to lose.
  old_plan = plans.draft(before, standing, targets, limit)
  new_plan = plans.draft(after, standing, targets, limit)
  finish = slip(old_plan?.finish(), new_plan?.finish())
  if finish is none and later.is_empty() { return none }

  is_certain = old_plan?.is_shortest != false and new_plan?.is_shortest != false
  Delay { finish, targets: later, is_certain }
}

fn slip(from: Term?, to: Term?) -> Slip? {
  if is_before(from, to) { Slip { from: try from, to: try to } } else { none }
}
