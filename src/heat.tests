const range = GrowthRange { base: 50, cutoff: 88 }

test "a day inside the range gives its mean above the base" {
  expect range.degree_days(54, 76) == 15
  expect range.degree_days(50, 50.1) == 0.05
}

test "a cold night counts as the base, and a hot afternoon as the cutoff" {
  expect range.degree_days(30, 60) == 5
  expect range.degree_days(70, 104) == 29
  expect range.degree_days(-130, 140) == 19
}

test "a day outside the range gives nothing, or the most that it can" {
  expect range.degree_days(20, 50) == 0
  expect range.degree_days(88, 110) == 38
}

test "the base may be below zero" {
  expect GrowthRange { base: -2, cutoff: 10 }.degree_days(-5, 3) == 2.5
}
