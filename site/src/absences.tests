import ./fixtures { ann, dates, di, july, shop }

test "nobody is due back on a closed day" {
  var rota = shop().rota
  rota.people[ann].leave[9] = dates(8, 9)
  rota.closed = [july(13), july(12)]
  expect as_text(list(rota)) == "Ann: 8 Jul 2027 to 9 Jul 2027 (2 days), back Wed 14 Jul"
}

test "a closed day joins two approvals, and neither begins nor ends an absence" {
  var rota = shop().rota
  rota.people[ann].leave[8] = dates(8, 9)
  rota.people[ann].leave[9] = dates(5, 6)
  rota.closed = [july(5), july(7), july(9)]
  expect as_text(list(rota)) == "Ann: 6 Jul 2027 to 8 Jul 2027 (2 days), back Mon 12 Jul"
}

test "leave that misses no work isn't listed" {
  var rota = shop().rota
  rota.people[di].leave[8] = dates(9, 12)
  rota.people[ann].leave[9] = dates(5, 9)
  rota.people[ann].profile.pattern = [false; 7]
  expect list(rota) == []
}
