// Day 4 is a Monday.
const monday = 4

fn part_timer() -> Person {
  pattern = [true, false, true, false, true, false, false]
  Person { profile: Profile { name: "Ann", pattern, allowance: 10 } }
}

test "days off and closed days cost nothing" {
  fortnight = Span { first: monday, last: monday + 13 }
  expect part_timer().cost(fortnight, []) == 6
  expect part_timer().cost(fortnight, [monday, monday + 1]) == 5
}

test "a day that's in two spans of leave comes off the balance once" {
  var member = part_timer()
  member.leave[1] = Span { first: monday, last: monday + 4 }
  expect member.balance([]) == 7

  overlapping = Span { first: monday + 2, last: monday + 7 }
  expect member.cost(overlapping, []) == 1
  member.leave[2] = overlapping
  expect member.balance([]) == 6
  expect member.balance([monday + 2]) == 7
}
