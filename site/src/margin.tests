import ./fixtures { ann, bo, cy, di, monday, shop, span }

test "the thinnest day has the fewest to spare, which needn't be the fewest people" {
  rota = shop().rota
  expect thinnest(rota, rota.people[di], span(0, 4))
    == Margin { day: monday + 2, skill: none, left: 3, required: 3 }
}

test "the earliest of equally thin days is named" {
  rota = shop().rota
  expect thinnest(rota, rota.people[cy], span(0, 4))?.day == monday
}

test "a skill can be thinner than the headcount" {
  var rota = shop().rota
  rota.people[ann].leave[9] = span(3, 3)
  expect thinnest(rota, rota.people[bo], span(0, 4))
    == Margin { day: monday + 3, skill: "Keys", left: 0, required: 1 }
}

test "days that the person wouldn't work have no margin" {
  rota = shop().rota
  expect thinnest(rota, rota.people[di], span(4, 7)) is none
}
