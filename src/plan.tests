import ./degree_file

test "credits are counted in their common unit" {
  degree = degree_file.parse("term year 64\ncourse A 10 80% year\ncourse B 15 80% year")
  plan = Plan.of(Outline.of(degree))
  expect plan.most_credits == 3 and plan.highest_limit == 12
}
