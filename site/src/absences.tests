import ./fixtures { ann, di, monday, shop, span }

test "nobody is due back on a closed day" {
  var rota = shop().rota
  rota.people[ann].leave[9] = span(3, 4)
  rota.closed = [monday + 8, monday + 7]
  expect as_text(list(rota)) == "Ann: 8 Jul 2027 to 9 Jul 2027 (2 days), back Wed 14 Jul"
}

test "a closed day joins two approvals, and neither begins nor ends an absence" {
  var rota = shop().rota
  rota.people[ann].leave[8] = span(3, 4)
  rota.people[ann].leave[9] = span(0, 1)
  rota.closed = [monday, monday + 2, monday + 4]
  expect as_text(list(rota)) == "Ann: 6 Jul 2027 to 8 Jul 2027 (2 days), back Mon 12 Jul"
}

test "leave that misses no work isn't listed" {
  var rota = shop().rota
  rota.people[di].leave[8] = span(4, 7)
  rota.people[ann].leave[9] = span(0, 4)
  rota.people[ann].profile.pattern = [false; 7]
  expect list(rota) == []
}
