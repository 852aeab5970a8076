import ./fixtures { add_booking, ann, bo, cy, dates, di, give_leave, july, team, tess }

fn set_allowance(edit plan: Plan, who: Int, allowance: person.Allowance) {
  plan.set_profile(who, Profile { ..plan.rota.people[who].profile, allowance })
}

test "a change that doesn't fit, or isn't to approved leave, changes nothing" {
  var plan = team()
  (leave, waiting) = (give_leave(edit plan, ann, dates(5, 9)), plan.add_request(ann, dates(19, 19)))
  give_leave(edit plan, cy, dates(16, 16))
  set_allowance(edit plan, ann, 6)
  before = copy plan
  expect not plan.change_dates(leave, dates(12, 16))
  expect not plan.change_dates(leave, dates(5, 13))
  expect not plan.change_dates(waiting, dates(20, 20))
  expect not plan.change_dates(99, dates(20, 20))
  expect plan == before
  expect plan.change_dates(leave, dates(5, 12))
}

test "a day that two approvals share stays off, and paid for, when one is moved" {
  var plan = team()
  first = give_leave(edit plan, ann, dates(5, 7))
  give_leave(edit plan, ann, dates(7, 8))
  set_allowance(edit plan, ann, 4)
  expect not plan.change_dates(first, dates(12, 14))
  expect plan.change_dates(first, dates(12, 13))
  expect plan.rota.people[ann].days_taken([]).sorted() == [7, 8, 12, 13].map(july)
}

test "a day that's already short can be kept, but not newly taken" {
  var plan = team()
  leave = give_leave(edit plan, ann, dates(5, 9))
  plan.set_minimum(none, 3, 3)
  expect plan.change_dates(leave, dates(6, 8))
  expect not plan.change_dates(leave, dates(13, 15))
}

test "leave on an overdrawn balance can be moved or cut, but not lengthened" {
  var plan = team()
  leave = give_leave(edit plan, ann, dates(5, 9))
  set_allowance(edit plan, ann, 2)
  expect not plan.change_dates(leave, dates(5, 12))
  expect plan.change_dates(leave, dates(12, 16))
  expect plan.change_dates(leave, dates(12, 15))
  expect plan.rota.people[ann].balance([]) == -2
}

test "giving up a date brings back the declined requests that fit beside the new dates" {
  var plan = team()
  leave = give_leave(edit plan, ann, dates(5, 9))
  ids = [8, 15, 22].map(date => plan.add_request(bo, dates(date, date)))
  for id in ids { plan.decline(id, july(5)) }
  expect plan.change_dates(leave, dates(5, 12))
  expect ids.map(id => plan.requests[id].status) == [:declined, :declined, :declined]
  expect plan.change_dates(leave, dates(12, 16))
  expect ids.map(id => plan.requests[id].status) == [:pending, :declined, :pending]
  expect ids.all(id => plan.requests[id].refusal?.day == july(5))
}

test "a change cancels the person's extra days within it, unless they're needed" {
  var plan = team()
  leave = give_leave(edit plan, di, dates(5, 7))
  for (who, date) in [(di, 8), (di, 15), (di, 22), (tess, 6)] {
    add_booking(edit plan, who, july(date))
  }

  for who in [ann, cy] { give_leave(edit plan, who, dates(22, 22)) }
  expect not plan.change_dates(leave, dates(19, 22))
  expect plan.change_dates(leave, dates(12, 15))
  expect plan.change_dates(leave, dates(12, 14))
  expect plan.rota.people[di].extra_days == [july(8), july(22)]
  expect plan.rota.people[tess].extra_days == [july(6)]
}
