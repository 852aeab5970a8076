import ./fixtures { ann, bo, cy, dates, day_of, july, shop }
import ./person { Profile }

fn order(plan: Plan) -> List<Int> { queue(plan).map(place => place.id) }

test "the most recently refused come first, and the rest in the order they asked" {
  var plan = shop()
  long_ago = plan.add_person(Profile { name: "Zoe", last_refused: day_of(9, 8, year: 2026) })
  lately = plan.add_person(Profile { name: "Flo", last_refused: day_of(6, 5) })
  ids = [bo, long_ago, ann, lately].map(who => plan.add_request(who, dates(5, 5)))
  expect order(plan) == [ids[3], ids[1], ids[0], ids[2]]
}

test "a decline moves that person's other requests ahead of an earlier one that day" {
  var plan = shop()
  ids = [ann, ann, bo, bo].map(who => plan.add_request(who, dates(5, 5)))
  plan.decline(ids[0], july(5))
  plan.decline(ids[2], july(5))
  expect order(plan) == [ids[3], ids[1]]
}

test "of two refusals on one day, a person's later one sets their place" {
  var plan = shop()
  ids = [bo, ann, ann, ann, bo].map(who => plan.add_request(who, dates(5, 5)))
  for id in [ids[2], ids[4], ids[3]] { plan.decline(id, july(5)) }
  expect order(plan) == [ids[1], ids[0]]
}

test "a declined request counts as a refusal once it's reopened, and once it's deleted" {
  var plan = shop()
  ids = [ann, bo, bo].map(who => plan.add_request(who, dates(5, 5)))
  plan.decline(ids[2], july(5))
  plan.reopen(ids[2])
  expect order(plan) == [ids[1], ids[2], ids[0]]
  plan.delete_request(ids[2])
  expect order(plan) == [ids[1], ids[0]]
}

test "a deleted refusal's date goes into the profile, unless a later one is there" {
  (typed, kept) = each((july(4), july(5)), (july(5), july(5)), (july(6), july(6)))
  var plan = shop()
  zoe = plan.add_person(Profile { name: "Zoe", last_refused: typed })
  id = plan.add_request(zoe, dates(5, 5))
  plan.decline(id, july(5))
  before = last_refusal(plan, zoe)
  plan.delete_request(id)
  expect plan.rota.people[zoe].profile.last_refused == kept
  expect last_refusal(plan, zoe) == before
}

test "a date that's typed over a deleted refusal ties with any other that's typed" {
  var plan = shop()
  ids = [ann, bo, bo].map(who => plan.add_request(who, dates(5, 5)))
  plan.decline(ids[2], july(5))
  plan.delete_request(ids[2])
  for who in [ann, bo] {
    plan.set_profile(who, Profile { ..plan.rota.people[who].profile, last_refused: day_of(6, 26) })
  }

  expect order(plan) == [ids[0], ids[1]]
}

test "deep cuts and declines on one day go in the order in which they were made" {
  var plan = shop()
  ids = [ann, bo, cy, ann, bo, cy].map(who => plan.add_request(who, dates(5, 9)))
  plan.decline(ids[3], july(5))
  expect plan.approve(ids[4], dates(5, 5), july(5))
  plan.decline(ids[5], july(5))
  expect order(plan) == [ids[2], ids[1], ids[0]]
}
