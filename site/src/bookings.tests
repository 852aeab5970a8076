import json
import ./absences
import ./fixtures { add_booking, ann, bo, cy, dates, di, ed, give_leave, july, team }
import ./offer { best_offer }

test "an extra day counts for the whole team and each skill, and changes no balance" {
  var plan = team()
  add_booking(edit plan, di, july(8))
  add_booking(edit plan, ed, july(8))
  expect plan.rota.needs.map(need => plan.rota.present(need, july(8))) == [5, 3]
  expect plan.rota.needs.map(need => plan.rota.present(need, july(15))) == [3, 2]
  expect plan.rota.people[di].balance([]) == 25
}

test "closing its date, working its weekday or leaving drops a booking for good" {
  var plan = team()
  for date in [8, 9, 10] { add_booking(edit plan, di, july(date)) }
  plan.set_closed(july(9), true)
  plan.set_closed(july(9), false)
  expect plan.rota.people[di].extra_days == [july(8), july(10)]

  usual = copy plan.rota.people[di].profile
  var longer = copy usual
  longer.pattern[3] = true
  plan.set_profile(di, longer)
  plan.set_profile(di, usual)
  expect plan.rota.people[di].extra_days == [july(10)]

  plan.remove_person(di)
  expect plan.rota.present(plan.rota.needs[0], july(10)) == 0
  expect not plan.book_extra_day(di, july(10))
}

test "leave over an extra day that's needed doesn't fit" {
  var plan = team()
  add_booking(edit plan, di, july(8))
  for who in [ann, cy] { give_leave(edit plan, who, dates(8, 8)) }
  id = plan.add_request(di, dates(6, 14))
  expect not plan.approve(id, dates(6, 14), july(5))
  expect best_offer(plan.rota, di, dates(6, 14)) == :part(dates(12, 14))
  expect best_offer(plan.rota, di, dates(8, 8)) is :nothing
}

test "an extra day adds nothing to the length of a part" {
  var plan = team()
  for date in [8, 9] { add_booking(edit plan, di, july(date)) }
  for who in [ann, bo] { give_leave(edit plan, who, dates(12, 12)) }
  expect best_offer(plan.rota, di, dates(7, 14)) == :part(dates(13, 14))
}

test "an extra day counts toward neither side of the half that decides a refusal" {
  (given, is_refusal) = each((dates(5, 7), false), (dates(7, 12), true))
  var plan = team()
  for date in [8, 9] { add_booking(edit plan, di, july(date)) }
  id = plan.add_request(di, dates(5, 14))
  expect plan.approve(id, given, july(5))
  expect (plan.requests[id].refusal is not none) == is_refusal
  expect plan.rota.people[di].extra_days.is_empty() == is_refusal
}

test "an extra day between two approvals splits the absence" {
  var plan = team()
  for asked in [dates(5, 7), dates(12, 14)] { give_leave(edit plan, di, asked) }
  add_booking(edit plan, di, july(9))
  expect absences.list(plan.rota).map(absence => (absence.days, absence.back))
    == [(3, july(9)), (3, july(19))]
}

test "an older plan opens with no extra days" {
  older = json.encode(team()).replace(`,"extra_days":[]`, "")
  expect not older.contains("extra_days")
  expect json.try_decode<Plan>(older) == team()
}

test "a saved plan isn't read if it has a booking that would have been refused" {
  var plan = team()
  plan.set_closed(july(16), true)
  give_leave(edit plan, di, dates(22, 22))
  add_booking(edit plan, di, july(8))
  with_days = json.encode(plan).replace("[{july(8)}]", "[{july(8)},?]")
  expect json.try_decode<Plan>(with_days.replace("?", "{july(9)}")) is not none
  for date in [7, 8, 16, 22] {
    expect json.try_decode<Plan>(with_days.replace("?", "{july(date)}")) is none
  }
}
