import test_tabs { css, open_tab }
import ./fixtures { add_booking, ann, bo, cy, dates, di, ed, give_leave, july, team, tess }
import ./page_steps {
  book_under_cover, bookings_listed, fill_in_booking, open_with, withdraw_leave,
}

with test_tabs

test "bookings are listed by date and saved, and booking and cancelling are each one Undo" {
  tab = open_with(team())
  book_under_cover(tab, "Tess", 9)
  tab.reload()
  book_under_cover(tab, "Ed", 8)
  both: List<Text> = ["Thu 8 Jul 2027 | Ed | Not needed", "Fri 9 Jul 2027 | Tess | Not needed"]
  expect bookings_listed(tab) == both and tab.value("Extra day") == ""
  tab.click("Cancel Tess's extra day on 9 Jul 2027")
  expect bookings_listed(tab) == both[..1]
  tab.click("Undo the last change")
  expect bookings_listed(tab) == both
  tab.click("Undo the last change")
  expect bookings_listed(tab) == both[1..]
}

test "a booking brings no declined request back, but counts when a withdrawal does" {
  var plan = team()
  add_booking(edit plan, di, july(8))
  for who in [cy, ann] { give_leave(edit plan, who, dates(8, 8)) }
  plan.decline(plan.add_request(bo, dates(8, 8)), july(5))
  tab = open_with(plan)
  book_under_cover(tab, "Ed", 8)
  tab.click("Requests")
  expect tab.texts(css(".outcome")) == ["Approved", "Approved", "Declined"]
  tab.click("Cover")
  tab.click("Cancel Ed's extra day on 8 Jul 2027")
  expect bookings_listed(tab) == ["Thu 8 Jul 2027 | Di | Needed"]

  withdraw_leave(tab, "Ann's 8 Jul")
  expect tab.texts(css(".outcome")) == ["Approved", "Withdrawn", "Waiting"]
  expect bookings_listed(tab) == ["Thu 8 Jul 2027 | Di | Not needed"]
}

test "a booking is refused with its reason, or dropped by a later change" {
  var plan = team()
  plan.set_closed(july(16), true)
  give_leave(edit plan, ed, dates(5, 14))
  for date in [8, 9] { add_booking(edit plan, di, july(date)) }
  tab = open_with(plan)
  for (name, date, reason) in [
    ("Ann", 8, "Ann already works on Thursdays."),
    ("Di", 8, "Di is already booked for Thu 8 Jul."),
    ("Ed", 8, "Thu 8 Jul is within Ed's approved leave."),
    ("Tess", 16, "Fri 16 Jul is a closed day."),
  ] {
    fill_in_booking(tab, name, date)
    expect tab.texts(css(".extra-days [role=alert]")) == [reason] and tab.is_disabled("Book")
  }

  tab.type("Date", "2027-07-09")
  tab.click("Add closed day")
  expect bookings_listed(tab) == ["Thu 8 Jul 2027 | Di | Not needed"]
  for button in ["Team", "Edit Di", "Thu", "Save"] { tab.click(button) }
  expect bookings_listed(tab) == []
}

test "cancelling names just those on leave from a cover that would be short" {
  // Cy has no keys, and Di doesn't work on Thursdays.
  var plan = team()
  for who in [tess, ed] { add_booking(edit plan, who, july(8)) }
  for who in [ann, bo, di] { give_leave(edit plan, who, dates(8, 8)) }
  plan.set_minimum(none, 3, 1)
  give_leave(edit plan, cy, dates(8, 8))
  tab = open_with(plan)
  tab.click("Cover")
  tab.click("Cancel Tess's extra day on 8 Jul 2027")
  expect tab.texts(css("dialog p"))
    == ["Keys cover would be short. The leave that's approved for Ann and Bo that day would stay."]
  tab.click("Keep it")
  expect bookings_listed(tab)
    == ["Thu 8 Jul 2027 | Tess | Needed", "Thu 8 Jul 2027 | Ed | Not needed"]
}

test "a booking is needed on a day that's short even with it, though nobody's on leave" {
  var plan = team()
  plan.set_minimum(none, 5, 2)
  add_booking(edit plan, ann, july(10))
  tab = open_with(plan)
  tab.click("Cover")
  tab.click("Cancel Ann's extra day on 10 Jul 2027")
  expect tab.texts(css("dialog p")) == ["Whole team cover would be short."]
  tab.click("Cancel it")
  expect bookings_listed(tab) == []
}

test "removing a stand-in says that their bookings go, and the page warns of the day" {
  var plan = team()
  add_booking(edit plan, tess, july(8))
  for who in [ann, cy] { give_leave(edit plan, who, dates(8, 8)) }
  tab = open_with(plan)
  for button in ["Team", "Remove Tess"] { tab.click(button) }
  expect tab.has_text(css("dialog p"), "So are their extra days.")
  tab.click("Remove")
  expect bookings_listed(tab) == [] and tab.has_text(css("p.alert"), "short on Thu 8 Jul.")
}

test "two tabs keep each other's bookings, and can't both make the same one" {
  (first, second) = (open_with(team()), open_tab("/"))
  fill_in_booking(first, "Di", 8)
  book_under_cover(second, "Di", 8)
  expect first.is_visible("Di is already booked for Thu 8 Jul.")
  book_under_cover(first, "Di", 9)
  expect bookings_listed(second)
    == ["Thu 8 Jul 2027 | Di | Not needed", "Fri 9 Jul 2027 | Di | Not needed"]
}

test "a person who's removed in another tab can't be booked until that's undone" {
  (first, second) = (open_with(team()), open_tab("/"))
  fill_in_booking(first, "Tess", 8)
  for button in ["Team", "Remove Tess", "Remove"] { second.click(button) }
  expect first.value("Who will work") == "" and first.texts(css("option"))[0] == "Tess (gone)"
  expect first.is_visible("Tess is gone, or the plan has been replaced.")
  expect first.is_disabled("Book")
  second.click("Undo the last change")
  first.click("Book")
  expect first.is_visible("Booked Tess for Thu 8 Jul.")
}
