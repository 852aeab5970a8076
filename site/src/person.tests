import ./fixtures { dates, july }

fn part_timer() -> Person {
  pattern = [true, false, true, false, true, false, false]
  Person { profile: Profile { name: "Ann", pattern, allowance: 10 } }
}

test "days off and closed days cost nothing" {
  fortnight = dates(5, 18)
  expect part_timer().cost(fortnight, []) == 6
  expect part_timer().cost(fortnight, [july(5), july(6)]) == 5
}

test "a day that's in two spans of leave comes off the balance once" {
  var member = part_timer()
  member.leave[1] = dates(5, 9)
  expect member.balance([]) == 7

  overlapping = dates(7, 12)
  expect member.cost(overlapping, []) == 1
  member.leave[2] = overlapping
  expect member.balance([]) == 6
  expect member.balance([july(7)]) == 7
}
