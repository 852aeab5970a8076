import ./fixtures { ann, bo, cy, dates, di, give_leave, july, shop }

test "an approval shuts out those who need its last place, and a shorter one spares them" {
  var plan = shop()
  id = plan.add_request(ann, dates(5, 9))
  needs_keys = plan.add_request(bo, dates(8, 13))
  needs_wednesday = plan.add_request(di, dates(7, 7))
  plan.add_request(cy, dates(6, 6))

  expect shut_out(plan, after_approving(plan, id, dates(5, 9))) == [needs_keys, needs_wednesday]
  expect shut_out(plan, after_approving(plan, id, dates(5, 6))) == []
  expect days_on_offer(after_approving(plan, id, dates(5, 9)).rota, plan.requests[needs_keys]) == 2
}

test "an approval can use up the balance that the same person's other request needs" {
  var plan = shop()
  (id, later) = (plan.add_request(cy, dates(5, 6)), plan.add_request(cy, dates(13, 14, month: 9)))
  expect shut_out(plan, after_approving(plan, id, dates(5, 6))) == [later]
}

test "the count is for the part on offer, and is zero if there's none" {
  var plan = shop()
  give_leave(edit plan, ann, dates(5, 5))
  (partial, hopeless) = (plan.add_request(bo, dates(5, 9)), plan.add_request(bo, dates(5, 5)))
  for who in [ann, di] { plan.add_request(who, dates(7, 7)) }
  expect shut_out_count(plan, partial) == 2 and shut_out_count(plan, hopeless) == 0
  expect after_approving(plan, partial, dates(5, 9)) == plan
}

test "a request that keeps some of its part is squeezed, and not shut out" {
  var plan = shop()
  give_leave(edit plan, ann, dates(5, 5))
  partial = plan.add_request(bo, dates(5, 9))
  id = plan.add_request(ann, dates(9, 9))
  after = after_approving(plan, id, dates(9, 9))
  expect shut_out(plan, after) == [] and squeezed(plan, after) == [partial]
}

test "a request loses nothing when some of its days are given through another" {
  var plan = shop()
  give_leave(edit plan, ann, dates(5, 5))
  plan.add_request(bo, dates(5, 9))
  id = plan.add_request(bo, dates(8, 9))
  expect squeezed(plan, after_approving(plan, id, dates(8, 9))) == []
}

test "a closed day that's given through another request doesn't make up for a lost one" {
  var plan = shop()
  plan.set_closed(july(9), true)
  (partial, id) = (plan.add_request(cy, dates(5, 9)), plan.add_request(cy, dates(9, 12)))
  expect squeezed(plan, after_approving(plan, id, dates(9, 12))) == [partial]
}

test "a withdrawal's forecast leaves out requests that were pending all along" {
  var plan = shop()
  id = give_leave(edit plan, ann, dates(5, 9))
  declined = plan.add_request(bo, dates(5, 6))
  plan.decline(declined, july(5))
  plan.add_request(bo, dates(8, 9))
  expect brought_back(plan, id) == [declined]
}
