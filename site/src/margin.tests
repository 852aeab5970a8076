import ./fixtures { ann, bo, cy, dates, di, july, shop }

test "the thinnest day has the fewest to spare, which needn't be the fewest people" {
  rota = shop().rota
  expect thinnest(rota, rota.people[di], dates(5, 9))
    == Margin { day: july(7), skill: none, left: 3, required: 3 }
}

test "the earliest of equally thin days is named" {
  rota = shop().rota
  expect thinnest(rota, rota.people[cy], dates(5, 9))?.day == july(5)
}

test "a skill can be thinner than the headcount" {
  var rota = shop().rota
  rota.people[ann].leave[9] = dates(8, 8)
  expect thinnest(rota, rota.people[bo], dates(5, 9))
    == Margin { day: july(8), skill: "Keys", left: 0, required: 1 }
}

test "days that the person wouldn't work have no margin" {
  rota = shop().rota
  expect thinnest(rota, rota.people[di], dates(9, 12)) is none
}
