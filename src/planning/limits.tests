import ./samples { fall_1, fall_2, spring_1, spring_2 }

test "a term's limit overrides its season's, which overrides the usual one, up or down" {
  (yearly, own) = each((0, 6), (6, 0))
  limits = Limits {
    usual: 4,
    overrides: Map.of_pairs([(:season(:fall), yearly), (:term(fall_2), own)]),
  }

  expect [fall_1, spring_1, fall_2, spring_2, fall_2 + 4].map(term => limits.in_term(term))
    == [yearly, 4, own, 4, yearly]
}
