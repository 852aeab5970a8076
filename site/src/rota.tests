import ./fixtures { ann, bo, cy, di, monday, shop, span }

test "leave may bring a day down to its minimum, and no lower" {
  var rota = shop().rota
  expect rota.fits(ann, span(0, 4))
  rota.people[ann].leave[9] = span(0, 4)
  expect rota.fits(di, span(0, 1))
  expect not rota.fits(di, span(0, 2))
}

test "the last person with a skill can't go, even if there are enough people" {
  var rota = shop().rota
  rota.people[ann].leave[9] = span(1, 1)
  expect rota.fits(cy, span(1, 1)) and not rota.fits(bo, span(1, 1))
}

test "a closed day needs no cover" {
  var rota = shop().rota
  rota.people[ann].leave[9] = span(1, 1)
  rota.closed.push(monday + 1)
  expect rota.fits(bo, span(0, 4))
}

test "leave may use a balance up, but not overdraw it" {
  expect shop().rota.fits(cy, span(3, 7)) and not shop().rota.fits(cy, span(3, 8))
}

test "a shortage holds back only the people who count toward it" {
  var rota = shop().rota
  rota.needs[1].minimum[1] = 5
  expect rota.fits(cy, span(1, 1)) and not rota.fits(ann, span(1, 1))
}
