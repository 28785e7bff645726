import ./helpers/builders { row }

test "the bugs that no test fails on are uncaught" {
  expect Table([row([0, 3]), row([3]), row([])], 5).uncaught() == [1, 2, 4]
  expect Table([], 2).uncaught() == [0, 1]
  expect Table([row([])], 0).uncaught().is_empty()
}

test "a test that fails on the original catches nothing" {
  results = Table([row([0, 1], has_credit: false), row([1])], 2)
  expect results.caught_by(0).is_empty() and results.caught_by(1) == [1]
  expect results.uncaught() == [0]
}

test "equivalent rows merge into the cheapest, and then the first" {
  expect Table([row([0, 1], 9), row([1, 0], 2), row([0, 1], 2), row([1], 5)], 2).merged() == [1, 3]
}

test "a row that's only part of another isn't merged with it" {
  expect Table([row([0, 1]), row([0]), row([1])], 2).merged() == [0, 1, 2]
}
