import ./samples { limit_of }

test "the range is rounded inward" {
  (percent, fewest, most) = each((10, 41, 49), (11, 40, 49), (20, 36, 53), (50, 23, 67))
  limit = limit_of(2, percent)
  expect limit.census.total() == 538 and (limit.fewest(), limit.most()) == (fewest, most)
}

test "a ward that's exactly at either end is allowed" {
  limit = Limit { census: Census { households: [15; 36] }, percent: 20 }  // 45, give or take 9
  expect [35, 36, 54, 55].map(households => limit.allows(households)) == [false, true, true, false]
}
