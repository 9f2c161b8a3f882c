import ./courses { Course }
import ./model
import ./samples { fall_1, fall_2, having_passed, limited_to, sciences, spring_1, spring_2 }
import ./terms { Term }

fn planned(catalog: Catalog, targets: [Code], limit: Int) -> Schedule? {
  draft(catalog, having_passed([], limit), targets).plan()?.schedule
}

fn taking(pairs: List<(Code, Term)>) -> Schedule { Map.of_pairs(pairs) }

test "a plan takes one alternative, and keeps a group together" {
  expect planned(sciences(), ["THESIS"], 3) == taking([
    ("ALGEBRA", fall_1),
    ("STATS", spring_1),
    ("CHEM", spring_1),
    ("LAB", spring_1),
    ("THESIS", fall_2),
  ])
  expect planned(sciences(), [], 3) == taking([])
}

test "a group that's over the limit is avoided, if there's another way" {
  var catalog = sciences()
  catalog["THESIS"] = Course { seasons: [:spring], prerequisites: [["CHEM", "CALCULUS"]] }
  expect planned(catalog, ["THESIS"], 1)
    == taking([("ALGEBRA", fall_1), ("CALCULUS", fall_2), ("THESIS", spring_2)])
  expect planned(sciences(), ["THESIS"], 1) is none
}

test "a group waits for a term with room for it" {
  standing = limited_to([(:season(:spring), 1), (:term(spring_2), 2)])
  expect draft(sciences(), standing, ["CHEM", "STATS"]).plan()?.schedule
    == taking([("ALGEBRA", fall_1), ("STATS", spring_1), ("CHEM", spring_2), ("LAB", spring_2)])
}

test "limits by season alone never leave a plan undecided" {
  set_time_limit(120s)
  for seed in 0..2_000 {
    var case = model.limited_case(seed)
    case.standing.limits.overrides.retain((when, _) => when is :season(_))
    model.Case { catalog, standing, targets } = case
    found = draft(catalog, standing, targets)
    if model.soonest_finish(catalog, standing, targets) is some(best) {
      expect found is :planned(plan)
        and plan.is_shortest
        and (plan.finish() else standing.next_term - 1) == best
    } else {
      expect found is :ruled_out
    }
  }
}

test "a slower alternative is taken if it's less work" {
  var catalog = Catalog()
  for code in ["A", "B", "C"] { catalog[code] = Course { seasons: [:fall, :spring] } }
  catalog["WIDE"] = Course { seasons: [:fall, :spring], prerequisites: [["A"], ["B"], ["C"]] }
  catalog["LONG"] = Course { seasons: [:fall], prerequisites: [["A"]] }
  catalog["END"] = Course { seasons: [:fall, :spring], prerequisites: [["WIDE", "LONG"]] }
  expect planned(catalog, ["END"], 1)
    == taking([("A", fall_1), ("LONG", fall_2), ("END", spring_2)])
  expect planned(catalog, ["END"], 3)?.get("WIDE") == spring_1
}

test "a plan is as short as trying everything can make it, and has nothing to spare" {
  set_time_limit(120s)
  var count = 0
  for seed in 0..6_000 {
    model.Case { catalog, standing, targets } = model.random_case(seed)
    best = model.soonest_finish(catalog, standing, targets)
    found = draft(catalog, standing, targets)
    expect (found is :ruled_out) == (best is none) and found is not :undecided
    plan = found.plan() else continue
    count += 1
    expect plan.is_shortest and (plan.finish() else standing.next_term - 1) == best

    for code, _ in plan.schedule {
      var fewer = copy plan.schedule
      fewer.retain((other, _) => other != code and not catalog[code].together.has(other))
      expect not rules.check_possible(catalog, standing, fewer)
        or not rules.check_reaches(standing, fewer, targets)
    }
  }

  expect count > 1_000
}

// This guards the search's strength. It settles 174 of these, and runs out of steps on the rest.
test "a whole degree's plan is usually known to be the shortest" {
  set_time_limit(120s)
  settled = List.filled_by(200, seed => seed).count(seed => {
    model.Case { catalog, standing, targets } = model.random_degree(seed)
    draft(catalog, standing, targets).plan()?.is_shortest == true
  })

  expect settled >= 174
}
