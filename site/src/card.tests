import test_tabs { css }
import ./fixtures { ann, bo, busy_shop, cy, dates, give_leave, shop, team, trio }
import ./page_steps { open_with }

with test_tabs

test "a card shows its thinnest day, its cost and whom it would shut out" {
  tab = open_with(busy_shop())
  expect tab.texts(css(".asked")) == ["5–9 Jul 2027 · 5 working days"]
  expect tab.texts(css(".verdict")) == ["All of it fits."]
  expect tab.texts(css(".thinnest p")) == ["Mon 5 Jul", "Whole team: 2 in, 2 needed"]
  expect tab.texts(css(".balance p")) == ["20 → 15", "Uses 5 days"]
  expect tab.texts(css(".shut-out .whose")) == ["Bo 8–13 Jul", "Di 7 Jul"]
  expect tab.texts(css(".shut-out small")) == ["At most 2 of 4 days", "No days possible"]

  tab.click(css(".setback", showing: "Di"))
  expect tab.texts(css(".shut-out .whose")) == ["Ann 5–9 Jul"]
}

test "picking two days, in either order, shows what that part would do" {
  tab = open_with(busy_shop())
  tab.click("Tue 6 Jul, 0 spare")
  tab.click("Mon 5 Jul, 0 spare")
  expect tab.texts(css(".day[aria-pressed=true] strong")) == ["5 Jul", "6"]
  expect tab.texts(css(".balance p")) == ["20 → 18", "Uses 2 days"]
  expect tab.is_visible("Nobody. Every request that fits now would still fit.")
  tab.click("Back to the best offer")
  expect tab.count(css(".shut-out li")) == 2
}

test "a half-made pick doesn't follow to the next card" {
  tab = open_with(busy_shop())
  tab.click("Thu 8 Jul, 0 spare")
  tab.click("Next request")
  tab.click("Tue 13 Jul, 0 spare")
  expect tab.texts(css(".day[aria-pressed=true] strong")) == ["13"]
}

test "a request that doesn't fit opens on its longest part, and says why" {
  var plan = shop()
  give_leave(edit plan, ann, dates(8, 8))
  give_leave(edit plan, bo, dates(12, 12))
  plan.add_request(bo, dates(7, 13))
  plan.add_request(ann, dates(12, 14))
  tab = open_with(plan)
  expect tab.texts(css(".verdict")) == [
    "The longest part that fits is 9–13 Jul (2 working days). Keys cover would fall short on Thu 8 Jul.",
  ]
  expect tab.texts(css(".day small"))
    == ["0 spare", "1 short", "0 spare", "off", "off", "on leave", "0 spare"]
  expect tab.texts(css(".thinnest p")) == ["Fri 9 Jul", "Whole team: 2 in, 2 needed"]
  expect tab.texts(css(".squeezed small")) == ["At most 1 of 3 days"]
}

test "a small balance shortens the offer" {
  tab = open_with(busy_shop())
  tab.click("Previous request")
  expect tab.texts(css(".verdict")) == [
    "The longest part that fits is 19–21 Jul (3 working days). The balance has only 3 days left.",
  ]
}

test "a request with no room shows who would be missing" {
  tab = open_with(busy_shop())
  tab.click("Approve in full")
  tab.click("Next request")
  expect tab.texts(css(".verdict"))
    == ["None of it fits. Whole team cover would fall short on Wed 7 Jul."]
  expect tab.texts(css(".thinnest p")) == ["Wed 7 Jul", "Whole team: 2 in, 3 needed"]
  expect tab.count(css(".figures > span")) == 3 and tab.count(css(".figures > .missing")) == 1
  expect tab.attribute(css(".day"), "style") == "grid-column: 3;"
}

test "a request that would lose the last of its days is shut out" {
  var plan = trio()
  give_leave(edit plan, cy, dates(5, 5))
  plan.add_request(ann, dates(6, 9))
  plan.add_request(bo, dates(5, 9))
  tab = open_with(plan)
  expect tab.texts(css(".outlook small")) == ["Shuts out 1", "Shuts out 1"]
  expect tab.texts(css(".shut-out .whose")) == ["Bo 5–9 Jul"]
  expect tab.texts(css(".shut-out small")) == ["No days possible"]
  expect tab.count(css(".squeezed")) == 0

  tab.click("Thu 8 Jul, 0 spare")
  tab.click("Fri 9 Jul, 0 spare")
  expect tab.count(css(".shut-out")) == 0
  expect tab.texts(css(".squeezed .whose")) == ["Bo 5–9 Jul"]
  expect tab.texts(css(".squeezed small")) == ["At most 2 of 5 days"]
}

test "a request isn't shut out by an approval that gives its days to the same person" {
  var plan = trio()
  give_leave(edit plan, cy, dates(5, 5))
  plan.add_request(bo, dates(6, 9))
  plan.add_request(bo, dates(5, 9))
  tab = open_with(plan)
  expect tab.texts(css(".asked")) == ["6–9 Jul 2027 · 4 working days"]
  expect tab.count(css(".setback")) == 0
  expect tab.texts(css(".outlook small")) == ["", ""]
  expect tab.is_enabled("Approve in full")
}

test "days of approved leave are labelled as on leave, which fits a phone" {
  var plan = team()
  give_leave(edit plan, ann, dates(5, 7))
  plan.add_request(ann, dates(5, 9))
  tab = open_with(plan)
  expect tab.texts(css(".day small")) == ["on leave", "on leave", "on leave", "0 spare", "0 spare"]
  expect tab.is_visible("Mon 5 Jul, on leave")
  for width in [390, 340] {
    tab.resize(width, 800)
    expect not tab.overflows_horizontally(css(".day"))
  }
}

test "a working day that needs no cover is free, and still comes off the balance" {
  var plan = team()
  var profile = copy plan.rota.people[cy].profile
  profile.pattern[5] = true
  plan.set_profile(cy, profile)
  plan.add_request(cy, dates(10, 11))
  tab = open_with(plan)
  expect tab.texts(css(".day small")) == ["free", "off"]
  expect tab.texts(css(".verdict")) == ["All of it fits."]
  expect tab.texts(css(".thinnest p")) == ["No required cover is affected."]
  expect tab.texts(css(".balance p")) == ["25 → 24", "Uses 1 day"]
}
