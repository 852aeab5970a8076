import ./fixtures { ann, bo, book, cy, monday, shop, span }

test "an approval that would break the cover changes nothing" {
  var plan = shop()
  book(edit plan, ann, span(0, 4))
  id = plan.add_request(bo, span(4, 8))
  before = copy plan
  expect not plan.approve(id, span(4, 8), monday)
  expect plan == before
}

test "a request can be shortened and then lengthened, but only within what was asked" {
  var plan = shop()
  id = plan.add_request(ann, span(0, 4))
  expect not plan.approve(id, span(0, 7), monday)
  expect plan.approve(id, span(1, 2), monday)
  expect not plan.approve(id, span(2, 4), monday)
  expect plan.approve(id, span(0, 4), monday)
  expect plan.approve(id, span(0, 4), monday)
  expect plan.rota.people[ann].balance([]) == 15
}

test "a withdrawal refunds its days, and brings back just the declined requests that fit" {
  var plan = shop()
  first_week = book(edit plan, ann, span(0, 4))
  book(edit plan, ann, span(7, 11))
  (freed, blocked) = (plan.add_request(bo, span(0, 1)), plan.add_request(bo, span(4, 7)))
  for id in [freed, blocked] { plan.decline(id, monday) }

  plan.withdraw(first_week)
  expect plan.requests[freed].status is :pending
  expect plan.requests[blocked].status is :declined
  expect plan.rota.people[ann].balance([]) == 15
}

test "a withdrawal brings back a request that the balance had ruled out" {
  var plan = shop()
  booked = book(edit plan, cy, span(0, 2))
  later = plan.add_request(cy, span(70, 71))
  plan.decline(later, monday)
  plan.withdraw(booked)
  expect plan.requests[later].status is :pending
}

test "a day that two approvals share stays off when one is withdrawn" {
  var plan = shop()
  first = book(edit plan, ann, span(0, 2))
  book(edit plan, ann, span(2, 4))
  plan.withdraw(first)
  expect plan.rota.people[ann].days_taken([]) == [monday + 2, monday + 3, monday + 4]
}

test "a refusal stays through whatever becomes of its request" {
  var plan = shop()
  id = plan.add_request(ann, span(0, 4))
  plan.decline(id, monday - 30)
  plan.reopen(id)
  expect plan.requests[id].refusal?.day == monday - 30
  plan.amend_request(id, span(7, 8), "Later")
  expect plan.requests[id].refusal?.day == monday - 30
  expect plan.approve(id, span(7, 8), monday)
  plan.withdraw(id)
  expect plan.requests[id].refusal?.day == monday - 30
}

test "a deep cut's refusal stays when its leave is withdrawn, and its request deleted" {
  var plan = shop()
  id = plan.add_request(ann, span(0, 4))
  expect plan.approve(id, span(0, 1), monday - 30)
  plan.withdraw(id)
  expect plan.requests[id].refusal?.day == monday - 30
  plan.delete_request(id)
  expect plan.rota.people[ann].profile.last_refused == monday - 30
}

test "approved leave can't be declined, reopened, corrected or deleted" {
  var plan = shop()
  id = book(edit plan, ann, span(0, 4))
  before = copy plan
  plan.decline(id, monday)
  plan.reopen(id)
  plan.amend_request(id, span(7, 8), "Later")
  plan.delete_request(id)
  expect plan == before
}

test "a saved plan reads back, unless its leave and its requests disagree" {
  var plan = shop()
  book(edit plan, ann, span(0, 2))
  saved = json.encode(plan)
  expect json.try_decode<Plan>(saved) == plan
  expect json.try_decode<Plan>(saved.replace(`"who":1`, `"who":2`)) is none
}
