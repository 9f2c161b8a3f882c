import ./cases { Case, Shape }
import ./courses { Course }
import ./model
import ./samples {
  fall_1, fall_2, having_passed, limited_to, sciences, sciences_without, spring_1, spring_2,
}
import ./terms { Term }

fn earliest(catalog: Catalog, passed: [Code], target: Code) -> Term? {
  must_reach_all(catalog, having_passed(passed), [target]).get(target)
}

test "the sooner alternative is used" {
  expect earliest(sciences(), [], "CALCULUS") == fall_2
  expect earliest(sciences(), [], "STATS") == spring_1
  expect earliest(sciences(), [], "THESIS") == fall_2
  expect earliest(sciences(), ["STATS", "CHEM"], "THESIS") == fall_1
  expect earliest(sciences(), ["THESIS"], "THESIS") is none
}

test "a group waits for a term in which all that's left of it runs" {
  expect earliest(sciences(), [], "CHEM") == spring_1
  expect earliest(sciences(), ["LAB"], "CHEM") == fall_1

  var catalog = sciences()
  catalog["LAB"] = Course { seasons: [:spring], canceled: Set.of([spring_1]), together: ["CHEM"] }
  expect earliest(catalog, [], "CHEM") == spring_2
}

test "a cycle is fine while an alternative leads out of it" {
  var catalog = sciences()
  catalog["STATS"] = Course { seasons: [:spring], prerequisites: [["THESIS"]] }
  expect earliest(catalog, [], "STATS") == spring_2 + 4

  catalog["CALCULUS"] = Course { seasons: [:fall], prerequisites: [["THESIS"]] }
  expect earliest(catalog, [], "STATS") fails e and e.codes == ["CALCULUS", "STATS", "THESIS"]
}

test "a group can't be reached if it shares no season, or needs one of its own" {
  var catalog = sciences()
  catalog["LAB"] = each(
    Course { seasons: [:summer], together: ["CHEM"] },
    Course { seasons: [:spring], prerequisites: [["CHEM"]], together: ["CHEM"] },
  )
  expect earliest(catalog, [], "CHEM") fails e and e.codes == ["CHEM", "LAB"]
}

test "the earliest terms, and what can't be reached, agree with trying everything" {
  set_time_limit(120s)
  var refused = 0
  for seed in 0..600 {
    Case { catalog, standing, .. } = Shape.plain.draw(seed)
    open = catalog.keys().filter(code => not standing.credited.has(code))
    expected = open.map(code => model.earliest(catalog, standing, [code]))
    found = must_reach_all(catalog, standing, open) catch e {
      for at, code in open { expect e.codes.has(code) == (expected[at] is none) }
      refused += 1
      continue
    }

    for at, code in open {
      expect found.get(code) == expected[at]
      expect must_reach_all(catalog, standing, [code]).get(code) == expected[at]
    }
  }

  expect 100 < refused < 400
}

test "terms off are skipped, and other limits are ignored" {
  expect within_reach(sciences(), limited_to([(:term(spring_1), 0)]), ["CHEM"]).get("CHEM")
    == spring_2
  expect within_reach(sciences(), limited_to([(:term(spring_1), 1)]), ["CHEM"]).get("CHEM")
    == spring_1
}

test "a course is out of reach if its last opening comes before it's ready" {
  standing = limited_to([(:season(:spring), 0), (:term(spring_1), 1), (:term(fall_1), 0)])
  expect within_reach(sciences(), standing, ["THESIS"]) == Map.of_pairs([
    ("CHEM", spring_1),
    ("LAB", spring_1),
    ("ALGEBRA", spring_1),
    ("CALCULUS", fall_2),
    ("THESIS", fall_2 + 4),
  ])
}

test "with terms off too, the earliest terms and what's out of reach agree with trying everything" {
  set_time_limit(120s)
  var lost = 0
  for seed in 0..1_500 {
    Case { catalog, standing, .. } = Shape.limited.draw(seed)
    open = catalog.keys().filter(code => not standing.credited.has(code))
    found = within_reach(catalog, standing, open)
    unlimited = within_reach(catalog, Shape.plain.draw(seed).standing, open)
    for code in open {
      expected = model.earliest(catalog, standing, [code])
      expect found.get(code) == expected
      expect within_reach(catalog, standing, [code]).get(code) == expected
      if expected is none and unlimited.has(code) { lost += 1 }
    }
  }

  expect lost > 300
}

test "a retired course needn't be within reach, but what depends on it has to be" {
  expect earliest(sciences_without(["STATS"]), [], "THESIS") == spring_2
  expect earliest(sciences_without(["STATS"]), [], "STATS") is none
  expect earliest(sciences_without(["STATS", "CALCULUS"]), [], "THESIS") fails e
    and e.codes == ["THESIS"]
  expect earliest(sciences_without(["LAB"]), [], "CHEM") fails e and e.codes == ["CHEM"]
  expect earliest(sciences_without(["LAB"]), ["LAB"], "CHEM") == fall_1
}

test "with retired courses too, the earliest terms and what's lost agree with trying everything" {
  set_time_limit(120s)
  shape = each(Shape.retired, :retired_and_limited)
  var refused = 0
  for seed in 0..600 {
    Case { catalog, standing, .. } = shape.draw(seed)
    open = catalog.keys().filter(code => not standing.credited.has(code))
    found = within_reach(catalog, standing, open)
    for code in open {
      expect found.get(code) == model.earliest(catalog, standing, [code])
    }

    lost = open.filter(code => not found.has(code) and not catalog[code].is_retired)
    if lost.is_empty() {
      expect must_reach_all(catalog, standing, open) == found
    } else {
      expect must_reach_all(catalog, standing, open) fails e and e.codes == lost
      refused += 1
    }
  }

  expect 100 < refused < 500
}
