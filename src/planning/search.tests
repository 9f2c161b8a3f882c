import ./model
import ./plans
import ./rules

// A small case never uses up the real budget, so this gives the search less and less.
test "a search that runs out of steps keeps a valid plan, and doesn't call it the shortest" {
  set_time_limit(120s)
  var beaten = 0
  is_limited = each(false, true)
  for seed in 0..3_000 {
    model.Case { catalog, standing, targets } = model.drawn_case(seed, is_limited)
    limits = standing.limits
    paths = plans.fitted(catalog, standing, targets)
    if paths.targets.is_empty() { continue }
    best = model.soonest_finish(catalog, standing, targets) else continue

    start = standing.next_term
    soonest = paths.soonest(paths.nothing_taken(), start)
    goal = paths.finish(soonest) else panic("the model found a plan")
    first_draft = greedy.fill_terms(paths, greedy.route(paths, soonest, start, goal), start, limits)
      else continue
    for steps in [1_000, 300, 100, 30, 0] {
      var timing = copy first_draft
      is_shortest = shorten(paths, edit timing, start, limits, steps)
      schedule = paths.schedule(timing)
      expect rules.check_possible(catalog, standing, schedule)
      expect rules.check_reaches(standing, schedule, targets)
        and rules.check_limit(schedule, limits)
      if paths.finish(timing) == best { continue }
      expect not is_shortest
      beaten += 1
    }
  }

  expect beaten > 20
}
