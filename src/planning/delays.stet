// How a change to the offerings would delay one student.
import ./courses { Catalog, Code, Standing }
import ./earliest
import ./plans { Draft, Plan }
import ./terms { Term }

// `to` is none if there's no longer any way.
pub data Slip { from: Term, to: Term? }

pub data Delay {
  finish: Slip?,                // If the student's plan would finish later, or be lost.
  targets: List<(Code, Slip)>,  // Each target whose earliest term would be later, or be lost.
  is_certain: Bool,             // It's false if the search gave up on either side.
}

// The course's true earliest term moves later, from one end of the slip to the other, or the course
// goes out of reach.
pub spec fn is_put_back(
  before: Catalog,
  after: Catalog,
  standing: Standing,
  code: Code,
  moved: Slip,
) -> Bool {
  earliest.is_earliest(before, standing, code, moved.from)
    and if moved.to is some(to) {
      moved.from < to and earliest.is_earliest(after, standing, code, to)
    } else {
      earliest.is_out_of_reach(after, standing, code)
    }
}

spec fn ends_in(drafted: Draft, last: Term) -> Bool {
  drafted is :planned(Plan { schedule, .. })
    and (any _, term in schedule { term == last })
    and every _, term in schedule { term <= last }
}

spec fn ends_later(old_plan: Draft, new_plan: Draft, moved: Slip) -> Bool {
  ends_in(old_plan, moved.from)
    and if moved.to is some(to) {
      moved.from < to and ends_in(new_plan, to)
    } else {
      new_plan is not :planned(_)
    }
}

// `found` has just the targets that are put back, and the plan's finish just if that's later or
// lost. It's none only if there's neither.
pub spec fn is_delay(
  found: Delay?,
  before: Catalog,
  after: Catalog,
  standing: Standing,
  targets: [Code],
  old_plan: Draft,
  new_plan: Draft,
) -> Bool {
  (every code: Code {
    every moved: Slip {
      (found is some(delay) and delay.targets.has((code, moved)))
        == (targets.has(code) and is_put_back(before, after, standing, code, moved))
    }
  })
    and (every moved: Slip {
      (found is some(delay) and delay.finish == moved) == ends_later(old_plan, new_plan, moved)
    })
    and if found is some(delay) {
      (delay.finish is not none or not delay.targets.is_empty())
        and delay.is_certain == (is_settled(old_plan) and is_settled(new_plan))
    }
}

spec fn is_settled(drafted: Draft) -> Bool {
  drafted is :ruled_out or (drafted is :planned(plan) and plan.is_shortest)
}

// It's still to be taken, and there's no way to it on either side.
spec fn is_lost_anyway(before: Catalog, after: Catalog, standing: Standing, code: Code) -> Bool {
  not standing.credited.has(code)
    and earliest.is_out_of_reach(before, standing, code)
    and earliest.is_out_of_reach(after, standing, code)
}

// Returns none if the student wouldn't be delayed. Both plans are drafted just as the student's
// own would be, so this is the change that they would see.
pub fn between(before: Catalog, after: Catalog, standing: Standing, targets: [Code]) -> Delay? {
  // The plans are for no target that's lost anyway, and for all of the rest if those had a plan.
  spec rest = targets.filter(code => not is_lost_anyway(before, after, standing, code))
  claim any kept: List<Code> {
    (every code in kept { rest.has(code) })
      and (kept == rest or plans.draft(before, standing, rest) is not :planned(_))
      and is_delay(
        result,
        before,
        after,
        standing,
        targets,
        plans.draft(before, standing, kept),
        plans.draft(after, standing, kept),
      )
  }

  first = earliest.within_reach(before, standing, targets)
  second = earliest.within_reach(after, standing, targets)
  later = targets.filter_map(code => (code, try slip(first.get(code), second.get(code))))

  in_reach =
    targets.filter(code => standing.credited.has(code) or first.has(code) or second.has(code))
  prove in_reach == rest

  // With no plan for those, some may never fit in the student's limits. They're set aside too.
  var kept = copy in_reach, old_plan = plans.draft(before, standing, in_reach)
  if old_plan is not :planned(_) {
    unfit = plans.never_fit(after, standing, plans.never_fit(before, standing, in_reach))
    if not unfit.is_empty() {
      kept.retain(code => not unfit.has(code))
      old_plan = plans.draft(before, standing, kept)
    }
  }

  new_plan = plans.draft(after, standing, kept)
  finish = finish_slip(old_plan, new_plan)
  if finish is none and later.is_empty() { return none }

  is_certain = old_plan.is_certain() and new_plan.is_certain()
  Delay { finish, targets: later, is_certain }
}

fn finish_slip(old_plan: Draft, new_plan: Draft) -> Slip? {
  claim every moved: Slip { (result == moved) == ends_later(old_plan, new_plan, moved) }

  from = try old_plan.plan()?.finish()
  plan = new_plan.plan() else return Slip { from, to: none }
  slip(from, try plan.finish())
}

fn slip(from: Term?, to: Term?) -> Slip? {
  had = try from
  if to is some(term) and term <= had { none } else { Slip { from: had, to } }
}
