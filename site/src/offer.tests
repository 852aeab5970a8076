import ./fixtures { ann, bo, cy, dates, shop }

fn shop_without_ann(away: Span) -> Rota {
  var rota = shop().rota
  rota.people[ann].leave[9] = away
  rota
}

test "a request that fits is offered whole" {
  expect best_offer(shop().rota, bo, dates(5, 18)) == :whole
}

test "the longer side of a blocked day is offered, across a weekend" {
  expect best_offer(shop_without_ann(dates(7, 7)), bo, dates(5, 13)) == :part(dates(8, 13))
}

test "length is counted in working days, and not in calendar days" {
  expect best_offer(shop_without_ann(dates(13, 13)), bo, dates(9, 16)) == :part(dates(14, 16))
}

test "the earlier of two equal parts is offered" {
  expect best_offer(shop_without_ann(dates(7, 7)), bo, dates(5, 9)) == :part(dates(5, 6))
}

test "a bare weekend isn't an offer" {
  expect best_offer(shop_without_ann(dates(5, 9)), bo, dates(5, 11)) == :nothing
}

test "an offer stops where the balance runs out" {
  expect best_offer(shop().rota, cy, dates(8, 16)) == :part(dates(8, 12))
}
