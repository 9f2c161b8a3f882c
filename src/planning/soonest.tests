import ./samples { fall_1, fall_2, having_passed, sciences, spring_1, spring_2 }

fn is_accepted(found: List<(Code, Term)>) -> Bool {
  check_unbeaten(sciences(), having_passed([]), Map.of_pairs(found))
}

test "a schedule that lets an offering go by isn't the earliest" {
  expect is_accepted([("ALGEBRA", fall_1), ("CALCULUS", fall_2), ("STATS", spring_1)])
  expect not is_accepted([("ALGEBRA", spring_1)])
  expect not is_accepted([("ALGEBRA", fall_1), ("STATS", spring_2)])
}

test "a partner's offerings hold a course back" {
  expect is_accepted([("CHEM", spring_1), ("LAB", spring_1)])
  expect not is_accepted([("CHEM", spring_2), ("LAB", spring_2)])
}
