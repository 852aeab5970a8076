// Leave that someone asks for over their own extra day.
import test_tabs { css }
import ./fixtures { add_booking, ann, cy, dates, di, give_leave, july, team }
import ./page_steps { bookings_listed, open_with, standing, withdraw_leave }

with test_tabs

test "approving leave over an extra day cancels the booking, and only Undo restores it" {
  var plan = team()
  add_booking(edit plan, di, july(8))
  plan.add_request(di, dates(5, 14))
  tab = open_with(plan)
  expect standing(tab, "Di") == "25, Never"
  expect bookings_listed(tab) == ["Thu 8 Jul 2027 | Di | Not needed"]
  tab.click("Queue")
  expect tab.texts(css(".asked")) == ["5–14 Jul 2027 · 6 working days"]
  expect tab.texts(css(".verdict")) == ["All of it fits."]
  expect tab.texts(css(".balance p")) == ["25 → 19", "Uses 6 days"]
  expect tab.texts(css(".cancels")) == ["Approving cancels Di's extra day on Thu 8 Jul."]
  tab.click("Approve in full")
  expect standing(tab, "Di") == "19, Never"
  expect bookings_listed(tab) == []

  withdraw_leave(tab, "Di's 5–14 Jul")
  expect standing(tab, "Di") == "25, Never"
  expect bookings_listed(tab) == []
  for _ in 0..2 { tab.click("Undo the last change") }
  expect standing(tab, "Di") == "25, Never"
  expect bookings_listed(tab) == ["Thu 8 Jul 2027 | Di | Not needed"]
}

test "the card names just the bookings within the selected days, and shows their cover" {
  var plan = team()
  for date in [9, 8, 15] { add_booking(edit plan, di, july(date)) }
  plan.add_request(di, dates(7, 10))
  tab = open_with(plan)
  expect tab.texts(css(".day small")) == ["1 spare", "1 spare", "1 spare", "off"]
  expect tab.texts(css(".cancels"))
    == ["Approving cancels Di's extra days on Thu 8 Jul and Fri 9 Jul."]
  tab.click("Wed 7 Jul, 1 spare")
  expect tab.count(css(".cancels")) == 0
  tab.click("Thu 8 Jul, 1 spare")
  expect tab.texts(css(".cancels")) == ["Approving cancels Di's extra day on Thu 8 Jul."]
}

test "approving the rest says that it cancels a booking" {
  var plan = team()
  add_booking(edit plan, di, july(8))
  expect plan.approve(plan.add_request(di, dates(5, 14)), dates(5, 7), july(5))
  tab = open_with(plan)
  tab.click("Requests")
  tab.click("Approve the rest of Di's 5–14 Jul")
  expect tab.texts(css("dialog p"))
    == ["That would shut out nobody. Approving cancels Di's extra day on Thu 8 Jul."]
  tab.click("Approve")
  expect standing(tab, "Di") == "19, Never"
  expect bookings_listed(tab) == []
}

test "a request is shut out if its person would be needed on their extra day" {
  var plan = team()
  add_booking(edit plan, di, july(8))
  give_leave(edit plan, cy, dates(8, 8))
  plan.add_request(ann, dates(8, 8))
  plan.add_request(di, dates(5, 8))
  tab = open_with(plan)
  expect tab.texts(css(".shut-out small")) == ["Needed on an extra day"]
  tab.click("Approve in full")
  expect tab.texts(css(".verdict")) == [
    "The longest part that fits is 5–7 Jul (3 working days). Whole team cover would fall short on Thu 8 Jul.",
  ]
  expect tab.count(css(".cancels")) == 0
}
