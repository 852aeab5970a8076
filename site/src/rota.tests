import ./fixtures { ann, bo, cy, dates, di, july, shop }

test "leave may bring a day down to its minimum, and no lower" {
  var rota = shop().rota
  expect rota.fits(ann, dates(5, 9))
  rota.people[ann].leave[9] = dates(5, 9)
  expect rota.fits(di, dates(5, 6))
  expect not rota.fits(di, dates(5, 7))
}

test "the last person with a skill can't go, even if there are enough people" {
  var rota = shop().rota
  rota.people[ann].leave[9] = dates(6, 6)
  expect rota.fits(cy, dates(6, 6)) and not rota.fits(bo, dates(6, 6))
}

test "a closed day needs no cover" {
  var rota = shop().rota
  rota.people[ann].leave[9] = dates(6, 6)
  rota.closed.push(july(6))
  expect rota.fits(bo, dates(5, 9))
}

test "leave may use a balance up, but not overdraw it" {
  expect shop().rota.fits(cy, dates(8, 12)) and not shop().rota.fits(cy, dates(8, 13))
}

test "a shortage holds back only the people who count toward it" {
  var rota = shop().rota
  rota.needs[1].minimum[1] = 5
  expect rota.fits(cy, dates(6, 6)) and not rota.fits(ann, dates(6, 6))
}
