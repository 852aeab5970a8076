import ./fixtures { ann, bo, book, cy, di, monday, shop, span }

test "an approval shuts out those who need its last place, and a shorter one spares them" {
  var plan = shop()
  id = plan.add_request(ann, span(0, 4))
  needs_keys = plan.add_request(bo, span(3, 8))
  needs_wednesday = plan.add_request(di, span(2, 2))
  plan.add_request(cy, span(1, 1))

  expect shut_out(plan, after_approving(plan, id, span(0, 4))) == [needs_keys, needs_wednesday]
  expect shut_out(plan, after_approving(plan, id, span(0, 1))) == []
  expect days_on_offer(after_approving(plan, id, span(0, 4)).rota, plan.requests[needs_keys]) == 2
}

test "an approval can use up the balance that the same person's other request needs" {
  var plan = shop()
  (id, later) = (plan.add_request(cy, span(0, 1)), plan.add_request(cy, span(70, 71)))
  expect shut_out(plan, after_approving(plan, id, span(0, 1))) == [later]
}

test "the count is for the part on offer, and is zero if there's none" {
  var plan = shop()
  book(edit plan, ann, span(0, 0))
  (partial, hopeless) = (plan.add_request(bo, span(0, 4)), plan.add_request(bo, span(0, 0)))
  for who in [ann, di] { plan.add_request(who, span(2, 2)) }
  expect shut_out_count(plan, partial) == 2 and shut_out_count(plan, hopeless) == 0
  expect after_approving(plan, partial, span(0, 4)) == plan
}

test "a request that keeps some of its part is squeezed, and not shut out" {
  var plan = shop()
  book(edit plan, ann, span(0, 0))
  partial = plan.add_request(bo, span(0, 4))
  id = plan.add_request(ann, span(4, 4))
  after = after_approving(plan, id, span(4, 4))
  expect shut_out(plan, after) == [] and squeezed(plan, after) == [partial]
}

test "a request loses nothing when some of its days are given through another" {
  var plan = shop()
  book(edit plan, ann, span(0, 0))
  plan.add_request(bo, span(0, 4))
  id = plan.add_request(bo, span(3, 4))
  expect squeezed(plan, after_approving(plan, id, span(3, 4))) == []
}

test "a closed day that's given through another request doesn't make up for a lost one" {
  var plan = shop()
  plan.set_closed(monday + 4, true)
  (partial, id) = (plan.add_request(cy, span(0, 4)), plan.add_request(cy, span(4, 7)))
  expect squeezed(plan, after_approving(plan, id, span(4, 7))) == [partial]
}

test "a withdrawal's forecast leaves out requests that were pending all along" {
  var plan = shop()
  id = book(edit plan, ann, span(0, 4))
  declined = plan.add_request(bo, span(0, 1))
  plan.decline(declined, monday)
  plan.add_request(bo, span(3, 4))
  expect brought_back(plan, id) == [declined]
}
