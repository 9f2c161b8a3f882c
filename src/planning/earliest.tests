import ./courses { Course }
import ./model
import ./samples { fall_1, fall_2, having_passed, sciences, spring_1, spring_2 }
import ./terms { Term }

fn earliest(catalog: Catalog, passed: [Code], target: Code) -> Term? {
  schedule(catalog, having_passed(passed), [target]).get(target)
}

test "the sooner alternative is used" {
  expect earliest(sciences(), [], "CALCULUS") == fall_2
  expect earliest(sciences(), [], "STATS") == spring_1
  expect earliest(sciences(), [], "THESIS") == fall_2
  expect earliest(sciences(), ["STATS", "CHEM"], "THESIS") == fall_1
  expect earliest(sciences(), ["THESIS"], "THESIS") is none
}

test "a group waits for a term in which all that's left of it runs" {
  expect earliest(sciences(), [], "CHEM") == spring_1
  expect earliest(sciences(), ["LAB"], "CHEM") == fall_1

  var catalog = sciences()
  catalog["LAB"] = Course { seasons: [:spring], canceled: Set.of([spring_1]), together: ["CHEM"] }
  expect earliest(catalog, [], "CHEM") == spring_2
}

test "a cycle is fine while an alternative leads out of it" {
  var catalog = sciences()
  catalog["STATS"] = Course { seasons: [:spring], prerequisites: [["THESIS"]] }
  expect earliest(catalog, [], "STATS") == spring_2 + 4

  catalog["CALCULUS"] = Course { seasons: [:fall], prerequisites: [["THESIS"]] }
  expect earliest(catalog, [], "STATS") fails e and e.codes == ["CALCULUS", "STATS", "THESIS"]
}

test "a group can't be reached if it shares no season, or needs one of its own" {
  var catalog = sciences()
  catalog["LAB"] = each(
    Course { seasons: [:summer], together: ["CHEM"] },
    Course { seasons: [:spring], prerequisites: [["CHEM"]], together: ["CHEM"] },
  )
  expect earliest(catalog, [], "CHEM") fails e and e.codes == ["CHEM", "LAB"]
}

test "the earliest terms, and what can't be reached, agree with trying everything" {
  set_time_limit(120s)
  var refused = 0
  for seed in 0..600 {
    model.Case { catalog, standing, .. } = model.random_case(seed)
    open = catalog.keys().filter(code => not standing.passed.has(code))
    expected = open.map(code => model.earliest(catalog, standing, [code]))
    found = schedule(catalog, standing, open) catch e {
      for at, code in open { expect e.codes.has(code) == (expected[at] is none) }
      refused += 1
      continue
    }

    for at, code in open {
      expect found.get(code) == expected[at]
      expect schedule(catalog, standing, [code]).get(code) == expected[at]
    }
  }

  expect 100 < refused < 400
}
