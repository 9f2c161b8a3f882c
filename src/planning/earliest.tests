import ./cases { Case, Shape }
import ./courses { Course }
import ./limits { Limits }
import ./model
import ./samples {
  fall_1, fall_2, having_passed, limited_to, sciences, sciences_without, spring_1, spring_2,
}
import ./terms { Term }

fn earliest(catalog: Catalog, passed: [Code], target: Code) -> Term? {
  must_reach_all(catalog, having_passed(passed), [target]).get(target)
}

test "the sooner alternative is used" {
  expect earliest(sciences(), [], "CALCULUS") == fall_2
  expect earliest(sciences(), [], "STATS") == spring_1
  expect earliest(sciences(), [], "THESIS") == fall_2
  expect earliest(sciences(), ["STATS", "CHEM"], "THESIS") == fall_1
  expect earliest(sciences(), ["THESIS"], "THESIS") is none
}

test "a group waits for a term in which all that's left of it runs" {
  expect earliest(sciences(), [], "CHEM") == spring_1
  expect earliest(sciences(), ["LAB"], "CHEM") == fall_1

  var catalog = sciences()
  catalog["LAB"] = Course { seasons: [:spring], canceled: Set.of([spring_1]), together: ["CHEM"] }
  expect earliest(catalog, [], "CHEM") == spring_2
}

test "a cycle is fine while an alternative leads out of it" {
  var catalog = sciences()
  catalog["STATS"] = Course { seasons: [:spring], prerequisites: [["THESIS"]] }
  expect earliest(catalog, [], "STATS") == spring_2 + 4

  catalog["CALCULUS"] = Course { seasons: [:fall], prerequisites: [["THESIS"]] }
  expect earliest(catalog, [], "STATS") fails e and e.codes == ["CALCULUS", "STATS", "THESIS"]
}

test "a group can't be reached if it shares no season, or needs one of its own" {
  var catalog = sciences()
  catalog["LAB"] = each(
    Course { seasons: [:summer], together: ["CHEM"] },
    Course { seasons: [:spring], prerequisites: [["CHEM"]], together: ["CHEM"] },
  )
  expect earliest(catalog, [], "CHEM") fails e and e.codes == ["CHEM", "LAB"]
}

test "terms off are skipped, and other limits are ignored" {
  expect within_reach(sciences(), limited_to([(:term(spring_1), 0)]), ["CHEM"]).get("CHEM")
    == spring_2
  expect within_reach(sciences(), limited_to([(:term(spring_1), 1)]), ["CHEM"]).get("CHEM")
    == spring_1
}

test "a course is out of reach if its last opening comes before it's ready" {
  standing = limited_to([(:season(:spring), 0), (:term(spring_1), 1), (:term(fall_1), 0)])
  expect within_reach(sciences(), standing, ["THESIS"]) == Map.of_pairs([
    ("CHEM", spring_1),
    ("LAB", spring_1),
    ("ALGEBRA", spring_1),
    ("CALCULUS", fall_2),
    ("THESIS", fall_2 + 4),
  ])
}

test "a retired course needn't be within reach, but what depends on it has to be" {
  expect earliest(sciences_without(["STATS"]), [], "THESIS") == spring_2
  expect earliest(sciences_without(["STATS"]), [], "STATS") is none
  expect earliest(sciences_without(["STATS", "CALCULUS"]), [], "THESIS") fails e
    and e.codes == ["THESIS"]
  expect earliest(sciences_without(["LAB"]), [], "CHEM") fails e and e.codes == ["CHEM"]
  expect earliest(sciences_without(["LAB"]), ["LAB"], "CHEM") == fall_1
}

test "the earliest terms, and what's out of reach, agree with trying everything" {
  set_time_limit(120s)
  shape = each(Shape.plain, :limited, :retired, :retired_and_limited)
  var refused = 0, lost_to_terms_off = 0
  for seed in 0..1_500 {
    Case { catalog, standing, .. } = shape.draw(seed)
    open = catalog.keys().filter(code => not standing.credited.has(code))
    found = within_reach(catalog, standing, open)
    for code in open {
      expected = model.earliest(catalog, standing, [code])
      expect found.get(code) == expected
      expect within_reach(catalog, standing, [code]).get(code) == expected
    }

    lost = open.filter(code => not found.has(code) and not catalog[code].is_retired)
    if lost.is_empty() {
      expect must_reach_all(catalog, standing, open) == found
      for code in open {
        expect must_reach_all(catalog, standing, [code]).get(code) == found.get(code)
      }
    } else {
      expect must_reach_all(catalog, standing, open) fails e and e.codes == lost
      refused += 1
    }

    always_in = Standing { ..standing, limits: Limits { usual: standing.limits.usual } }
    unlimited = within_reach(catalog, always_in, open)
    lost_to_terms_off += lost.count(code => unlimited.has(code))
  }

  // The drawn cases have plenty of each outcome.
  expect 250 < refused < if shape == :plain { 1_000 } else { 1_250 }
  if shape == :limited { expect lost_to_terms_off > 300 }
}
