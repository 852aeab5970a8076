import ./fixtures { ann, bo, cy, shop, span }

fn shop_without_ann(away: Span) -> Rota {
  var rota = shop().rota
  rota.people[ann].leave[9] = away
  rota
}

test "a request that fits is offered whole" {
  expect best_offer(shop().rota, bo, span(0, 13)) == :whole
}

test "the longer side of a blocked day is offered, across a weekend" {
  expect best_offer(shop_without_ann(span(2, 2)), bo, span(0, 8)) == :part(span(3, 8))
}

test "length is counted in working days, and not in calendar days" {
  expect best_offer(shop_without_ann(span(8, 8)), bo, span(4, 11)) == :part(span(9, 11))
}

test "the earlier of two equal parts is offered" {
  expect best_offer(shop_without_ann(span(2, 2)), bo, span(0, 4)) == :part(span(0, 1))
}

test "a bare weekend isn't an offer" {
  expect best_offer(shop_without_ann(span(0, 4)), bo, span(0, 6)) == :nothing
}

test "an offer stops where the balance runs out" {
  expect best_offer(shop().rota, cy, span(3, 11)) == :part(span(3, 7))
}
