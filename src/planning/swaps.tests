import ./courses { Catalog, Choice, Code, Course, Schedule }
import ./samples { fall_1, fall_2, having_passed, spring_1, spring_2 }

// The courses that are named, which run in every fall and spring.
fn needing(needs: List<(Code, List<Choice>)>) -> Catalog {
  var catalog = Catalog()
  for (code, prerequisites) in needs {
    for option in prerequisites.flat_map(choice => choice) {
      if not catalog.has(option) { catalog[option] = Course { seasons: [:fall, :spring] } }
    }

    catalog[code] = Course { seasons: [:fall, :spring], prerequisites }
  }

  catalog
}

fn swapped(catalog: Catalog, targets: [Code], limit: Int, plan: List<(Code, Term)>) -> Schedule? {
  standing = having_passed([], limit)
  (paths, schedule) = (Graph(catalog, standing, targets), Schedule.of_pairs(plan))
  timing = paths.units.map(unit => schedule.get(unit.codes[0]))
  paths.schedule(try one_for_several(paths, timing, fall_1, standing.limits))
}

test "a whole chain goes, if the stand-in needs the seat of its first course" {
  var catalog = needing([("B", [["A"]]), ("C", [["B"]]), ("T", [["C", "Z"]])])
  catalog["Z"] = Course { seasons: [:fall], canceled: Set.of([fall_2]) }
  chain: List<(Code, Term)> = [("A", fall_1), ("B", spring_1), ("C", fall_2), ("T", spring_2)]
  expect swapped(catalog, ["T"], 1, chain) == Schedule.of_pairs([("Z", fall_1), ("T", spring_2)])
}

test "a course stays, if two others can go in its place" {
  // Z would do for any one of them, but without A both B and C are needed.
  catalog = needing([("T", [["A", "Z"], ["B", "Z"], ["C", "Z"], ["A", "B"], ["A", "C"]])])
  plan: List<(Code, Term)> = [("A", fall_1), ("B", fall_1), ("C", fall_1), ("T", spring_1)]
  expect swapped(catalog, ["T"], 3, plan)
    == Schedule.of_pairs([("A", fall_1), ("Z", fall_1), ("T", spring_1)])
}

test "a planned course moves to spare another, but not past the plan's end" {
  var catalog = needing([("X", [["A", "B"]]), ("Y", [["B"]])])
  catalog["B"].seasons = [:spring]
  plan: List<(Code, Term)> = [("A", fall_1), ("B", spring_1), ("X", spring_1)]
  expect swapped(catalog, ["B", "X"], 2, plan) is none
  expect swapped(catalog, ["X", "Y"], 2, plan + [("Y", fall_2)])
    == Schedule.of_pairs([("B", spring_1), ("X", fall_2), ("Y", fall_2)])
}
