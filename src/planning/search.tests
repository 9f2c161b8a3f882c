import ./cases { Case, Shape }
import ./courses { Standing }
import ./model
import ./plans

// A small case never uses up the real budget, so this gives the search less and less.
test "a search that runs out of steps keeps a valid plan, and doesn't call it the shortest" {
  set_time_limit(120s)
  var beaten = 0
  shape = each(Shape.plain, :limited)
  for seed in 0..3_000 {
    case = shape.draw(seed)
    Case { catalog, standing, targets } = case
    limits = standing.limits
    paths = plans.fitted(catalog, standing, targets)
    if paths.targets.is_empty() { continue }
    best = model.soonest_finish(catalog, standing, targets) else continue

    start = standing.next_term
    soonest = paths.soonest(paths.nothing_taken(), start)
    goal = paths.finish(soonest) else panic("the model found a plan")
    first_draft = greedy.fill_terms(paths, greedy.route(paths, soonest, start, goal), start, limits)
      else continue
    for steps in [1_000, 300, 100, 30, 0] {
      var timing = copy first_draft
      is_shortest = shorten(paths, edit timing, start, limits, steps)
      expect case.is_valid_plan(paths.schedule(timing))
      if paths.finish(timing) == best { continue }
      expect not is_shortest
      beaten += 1
    }
  }

  expect beaten > 20
}

// A first draft settles most small cases, so this puts them all to the search.
test "the search for any plan finds one just if there is one, unless it runs out of steps" {
  set_time_limit(120s)
  var found = 0, crowded_out = 0, gave_up = 0
  for seed in 0..20_000 {
    case = Shape.scarce.draw(seed)
    Case { catalog, standing, targets } = case
    Standing { next_term: start, limits, .. } = standing
    paths = plans.fitted(catalog, standing, targets)
    if paths.targets.is_empty()
        or paths.finish(paths.soonest(paths.nothing_taken(), start)) is none {
      continue
    }

    best = model.soonest_finish(catalog, standing, targets)
    expect plans.draft(catalog, standing, targets).plan()?.finish() == best

    for steps in [1_000_000, 300, 100, 0] {
      timing = find_any(paths, start, limits, steps) catch _ {
        expect steps < 1_000_000
        gave_up += 1
        continue
      }

      expect (timing is none) == (best is none)
      expect case.is_valid_plan(paths.schedule(timing else continue))
    }

    if best is none { crowded_out += 1 } else { found += 1 }
  }

  expect found > 10_000 and crowded_out > 100 and gave_up > 1_000
}
