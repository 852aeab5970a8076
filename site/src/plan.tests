import ./fixtures { ann, bo, cy, dates, day_of, give_leave, july, shop }

test "an approval that would break the cover changes nothing" {
  var plan = shop()
  give_leave(edit plan, ann, dates(5, 9))
  id = plan.add_request(bo, dates(9, 13))
  before = copy plan
  expect not plan.approve(id, dates(9, 13), july(5))
  expect plan == before
}

test "a request can be shortened and then lengthened, but only within what was asked" {
  var plan = shop()
  id = plan.add_request(ann, dates(5, 9))
  expect not plan.approve(id, dates(5, 12), july(5))
  expect plan.approve(id, dates(6, 7), july(5))
  expect not plan.approve(id, dates(7, 9), july(5))
  expect plan.approve(id, dates(5, 9), july(5))
  expect plan.approve(id, dates(5, 9), july(5))
  expect plan.rota.people[ann].balance([]) == 15
}

test "a withdrawal refunds its days, and brings back just the declined requests that fit" {
  var plan = shop()
  first_week = give_leave(edit plan, ann, dates(5, 9))
  give_leave(edit plan, ann, dates(12, 16))
  (freed, blocked) = (plan.add_request(bo, dates(5, 6)), plan.add_request(bo, dates(9, 12)))
  for id in [freed, blocked] { plan.decline(id, july(5)) }

  plan.withdraw(first_week)
  expect plan.requests[freed].status is :pending
  expect plan.requests[blocked].status is :declined
  expect plan.rota.people[ann].balance([]) == 15
}

test "a withdrawal brings back a request that the balance had ruled out" {
  var plan = shop()
  leave = give_leave(edit plan, cy, dates(5, 7))
  later = plan.add_request(cy, dates(13, 14, month: 9))
  plan.decline(later, july(5))
  plan.withdraw(leave)
  expect plan.requests[later].status is :pending
}

test "a day that two approvals share stays off when one is withdrawn" {
  var plan = shop()
  first = give_leave(edit plan, ann, dates(5, 7))
  give_leave(edit plan, ann, dates(7, 9))
  plan.withdraw(first)
  expect plan.rota.people[ann].days_taken([]) == [july(7), july(8), july(9)]
}

test "a refusal stays through whatever becomes of its request" {
  var plan = shop()
  id = plan.add_request(ann, dates(5, 9))
  plan.decline(id, day_of(6, 5))
  plan.reopen(id)
  expect plan.requests[id].refusal?.day == day_of(6, 5)
  plan.amend_request(id, dates(12, 13), "Later")
  expect plan.requests[id].refusal?.day == day_of(6, 5)
  expect plan.approve(id, dates(12, 13), july(5))
  plan.withdraw(id)
  expect plan.requests[id].refusal?.day == day_of(6, 5)
}

test "a deep cut's refusal stays when its leave is withdrawn, and its request deleted" {
  var plan = shop()
  id = plan.add_request(ann, dates(5, 9))
  expect plan.approve(id, dates(5, 6), day_of(6, 5))
  plan.withdraw(id)
  expect plan.requests[id].refusal?.day == day_of(6, 5)
  plan.delete_request(id)
  expect plan.rota.people[ann].profile.last_refused == day_of(6, 5)
}

test "approved leave can't be declined, reopened, corrected or deleted" {
  var plan = shop()
  id = give_leave(edit plan, ann, dates(5, 9))
  before = copy plan
  plan.decline(id, july(5))
  plan.reopen(id)
  plan.amend_request(id, dates(12, 13), "Later")
  plan.delete_request(id)
  expect plan == before
}

test "a saved plan reads back, unless its leave and its requests disagree" {
  var plan = shop()
  give_leave(edit plan, ann, dates(5, 7))
  saved = json.encode(plan)
  expect json.try_decode<Plan>(saved) == plan
  expect json.try_decode<Plan>(saved.replace(`"who":1`, `"who":2`)) is none
}
