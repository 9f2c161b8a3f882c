fn term_named(text: Str) -> Term? { json.try_decode<TermName>(json.quote(text))?.term }

test "terms follow the calendar" {
  fall = term_named("2027-fall") else panic("it's a term")
  expect [0, 1, 2, 3, 4].map(ahead => "{name(fall + ahead)}")
    == ["2027-fall", "2028-winter", "2028-spring", "2028-summer", "2028-fall"]
}

test "a term's name reads back" {
  for term in 4_000..40_000 { expect term_named("{name(term)}") == term }
}

test "nothing else is a term" {
  text =
    each("", "2027", "2027-", "2027-autumn", "27-fall", "0027-fall", "+2027-fall", "02027-fall")
  expect term_named(text) is none
}
