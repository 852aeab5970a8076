import ./fixtures { add_booking, ann, bo, cy, dates, di, ed, give_leave, july, team, tess }
import ./person { Profile }

fn suggested(plan: Plan, date: Int) -> List<Int> {
  blocked_days(plan, ann, dates(date, date))[0].stand_ins.map(stand_in => stand_in.who)
}

// Ann is needed on July 8.
fn without_cy() -> Plan {
  var plan = team()
  give_leave(edit plan, cy, dates(8, 8))
  plan
}

test "fewer extra days put someone ahead within their group, and never across groups" {
  var plan = without_cy()
  uma = plan.add_person(Profile { name: "Uma", pattern: [false; 7] })
  expect suggested(plan, 8) == [di, ed, tess, uma]
  for (who, date) in [(di, 1), (di, 2), (ed, 30), (tess, 1)] {
    add_booking(edit plan, who, july(date))
  }

  expect suggested(plan, 8) == [ed, di, uma, tess]

  // Those who may be away are one group, whether or not they're temps.
  for who in [di, tess] { plan.add_request(who, dates(8, 8)) }
  expect suggested(plan, 8) == [ed, uma, tess, di]
}

test "a request that's declined, or for other dates, marks nobody as away" {
  var plan = without_cy()
  plan.decline(plan.add_request(di, dates(5, 14)), july(5))
  plan.add_request(di, dates(9, 14))
  give_leave(edit plan, di, dates(12, 14))
  expect suggested(plan, 8) == [di, ed, tess]
}

test "someone on leave isn't suggested, and someone who's back by an extra day isn't away" {
  var plan = team()
  give_leave(edit plan, cy, dates(9, 9))
  give_leave(edit plan, ed, dates(9, 9))
  give_leave(edit plan, di, dates(5, 7))
  expect suggested(plan, 9) == [tess, di]
  add_booking(edit plan, di, july(8))
  expect suggested(plan, 9) == [di, tess]
}

test "a day that only the balance rules out isn't listed" {
  var plan = team()
  plan.set_profile(bo, Profile { name: "Bo", allowance: 0 })
  expect not plan.rota.fits(bo, dates(5, 9)) and blocked_days(plan, bo, dates(5, 9)) == []
  expect blocked_days(plan, ann, dates(5, 9)).map(blocked => blocked.day) == [july(8), july(9)]
}
