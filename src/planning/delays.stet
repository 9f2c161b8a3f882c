// How a change to the offerings would delay one student.
import ./courses { Catalog, Code, Standing }
import ./earliest
import ./plans { Plan }
import ./terms { Term, is_before }

pub data Slip { from: Term, to: Term }

pub data Delay {
  finish: Slip?,                // If the student's plan would finish later.
  targets: List<(Code, Slip)>,  // Each target whose earliest term would be later.
  is_certain: Bool,             // It's false if either plan isn't known to be the shortest.
}

// The course's true earliest term moves later, from one end of the slip to the other.
pub spec fn is_put_back(
  before: Catalog,
  after: Catalog,
  standing: Standing,
  code: Code,
  moved: Slip,
) -> Bool {
  moved.from < moved.to
    and earliest.is_earliest(before, standing, code, moved.from)
    and earliest.is_earliest(after, standing, code, moved.to)
}

spec fn ends_in(plan: Plan?, last: Term) -> Bool {
  plan is some(Plan { schedule, .. })
    and (any _, term in schedule { term == last })
    and every _, term in schedule { term <= last }
}

// `found` has just the targets that are put back, and the plan's finish just if that's later. It's
// none only if there's neither.
pub spec fn is_delay(
  found: Delay?,
  before: Catalog,
  after: Catalog,
  standing: Standing,
  targets: [Code],
  old_plan: Plan?,
  new_plan: Plan?,
) -> Bool {
  (every code: Code {
    every moved: Slip {
      (found is some(delay) and delay.targets.has((code, moved)))
        == (targets.has(code) and is_put_back(before, after, standing, code, moved))
    }
  })
    and (every moved: Slip {
      (found is some(delay) and delay.finish == moved)
        == (moved.from < moved.to and ends_in(old_plan, moved.from) and ends_in(new_plan, moved.to))
    })
    and if found is some(delay) {
      (delay.finish is not none or not delay.targets.is_empty())
        and delay.is_certain == (is_settled(old_plan) and is_settled(new_plan))
    }
}

spec fn is_settled(plan: Plan?) -> Bool {
  if plan is some(drafted) { drafted.is_shortest }
}

// Returns none if the student wouldn't be delayed. Both plans are drafted just as the student's
// own would be, so this is the change that they would see.
pub fn between(before: Catalog, after: Catalog, standing: Standing, targets: [Code]) -> Delay? {
  claim is_delay(
    result,
    before,
    after,
    standing,
    targets,
    plans.draft(before, standing, targets).plan(),
    plans.draft(after, standing, targets).plan(),
  )

  first = earliest.within_reach(before, standing, targets)
  second = earliest.within_reach(after, standing, targets)
  later = targets.filter_map(code => (code, try slip(first.get(code), second.get(code))))

  // A student whose limit allows no plan has only their earliest terms to lose.
  old_plan = plans.draft(before, standing, targets).plan()
  new_plan = plans.draft(after, standing, targets).plan()
  finish = slip(old_plan?.finish(), new_plan?.finish())
  if finish is none and later.is_empty() { return none }

  is_certain = old_plan?.is_shortest != false and new_plan?.is_shortest != false
  Delay { finish, targets: later, is_certain }
}

fn slip(from: Term?, to: Term?) -> Slip? {
  if is_before(from, to) { Slip { from: try from, to: try to } } else { none }
}
