import ./limits { When }
import ./samples { fall_1, fall_2, having_passed, limited_to, sciences, spring_1, spring_2 }

fn is_accepted(found: List<(Code, Term)>) -> Bool {
  check_unbeaten(sciences(), having_passed([]), Reach { terms: Map.of_pairs(found) })
}

test "a schedule that lets an offering go by isn't the earliest" {
  expect is_accepted([("ALGEBRA", fall_1), ("CALCULUS", fall_2), ("STATS", spring_1)])
  expect not is_accepted([("ALGEBRA", spring_1)])
  expect not is_accepted([("ALGEBRA", fall_1), ("STATS", spring_2)])
}

test "a partner's offerings hold a course back" {
  expect is_accepted([("CHEM", spring_1), ("LAB", spring_1)])
  expect not is_accepted([("CHEM", spring_2), ("LAB", spring_2)])
}

test "a course is only out of reach if no term, however far off, lets it in" {
  found = Reach { terms: Schedule(), stranded: Set.of(["CHEM", "LAB", "THESIS"]) }
  no_springs: (When, Int) = (:season(:spring), 0)
  expect check_unbeaten(sciences(), limited_to([no_springs]), found)
  expect not check_unbeaten(sciences(), limited_to([no_springs, (:term(spring_1 + 36), 1)]), found)
  expect not check_unbeaten(sciences(), limited_to([(:term(spring_1), 0)]), found)
}
