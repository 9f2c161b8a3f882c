import ./courses { Course }
import ./model
import ./samples { fall_1, fall_2, having_passed, sciences, spring_1, spring_2 }
import ./terms { Term }

fn planned(catalog: Catalog, targets: [Code], limit: Int) -> Schedule? {
  draft(catalog, having_passed([]), targets, limit)?.schedule
}

fn taking(pairs: List<(Code, Term)>) -> Schedule { Map.of_pairs(pairs) }

test "a plan takes one alternative, and keeps a group together" {
  expect planned(sciences(), ["THESIS"], 3) == taking([
    ("ALGEBRA", fall_1),
    ("STATS", spring_1),
    ("CHEM", spring_1),
    ("LAB", spring_1),
    ("THESIS", fall_2),
  ])
  expect planned(sciences(), [], 3) == taking([])
}

test "a group that's over the limit is avoided, if there's another way" {
  var catalog = sciences()
  catalog["THESIS"] = Course { seasons: [:spring], prerequisites: [["CHEM", "CALCULUS"]] }
  expect planned(catalog, ["THESIS"], 1)
    == taking([("ALGEBRA", fall_1), ("CALCULUS", fall_2), ("THESIS", spring_2)])
  expect planned(sciences(), ["THESIS"], 1) is none
}

test "there's a plan whenever trying everything finds one, and it has nothing to spare" {
  set_time_limit(120s)
  var count = 0
  for seed in 0..3_000 {
    model.Case { catalog, standing, targets, limit } = model.random_case(seed)
    best = model.soonest_finish(catalog, standing, targets, limit)
    found = draft(catalog, standing, targets, limit)
    expect (found is none) == (best is none)
    plan = found else continue
    count += 1
    if plan.is_shortest {
      expect (plan.schedule.values().max() else standing.next_term - 1) == best
    }

    for code, _ in plan.schedule {
      var fewer = copy plan.schedule
      fewer.retain((other, _) => other != code and not catalog[code].together.has(other))
      expect not rules.check_possible(catalog, standing, fewer)
        or not rules.check_reaches(standing, fewer, targets)
    }
  }

  expect count > 1_000
}
