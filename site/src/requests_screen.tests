import test_tabs { BrowserTab, css, open_tab }
import ./fixtures { ann, bo, busy_shop, cy, dates, give_leave, july, shop, team }
import ./page_steps { confirm_withdrawal, open_with, read_column, withdraw_leave }

with test_tabs

// Ann is approved, Bo is shortened, and Di and Cy are declined.
fn all_decided() -> BrowserTab {
  tab = open_with(busy_shop())
  for key in ["a", "a", "d", "d"] { tab.press(key) }
  tab.click("Requests")
  tab
}

test "the table has each request's outcome, in the order of their dates" {
  tab = all_decided()
  expect read_column(tab, "Requests", "Person") == ["Ann", "Di", "Bo", "Cy"]
  expect read_column(tab, "Requests", "Working days") == ["5", "1", "4", "5"]
  expect tab.texts(css(".outcome"))
    == ["Approved", "Declined", "Shortened to 12–13 Jul", "Declined"]
}

test "withdrawing brings back the declined request that now fits, as it said it would" {
  tab = all_decided()
  tab.click("Withdraw Ann's 5–9 Jul")
  expect tab.is_visible("That brings Di's 7 Jul back to the queue.")
  tab.click("Cancel")
  expect tab.texts(css(".outcome"))[..2] == ["Approved", "Declined"]

  withdraw_leave(tab, "Ann's 5–9 Jul")
  expect tab.is_visible("Withdrew Ann's 5–9 Jul. 1 request came back to the queue.")
  tab.click("Judge Di's 7 Jul")
  expect tab.texts(css(".entry strong")) == ["Di"] and tab.is_enabled("Approve in full")
}

test "the rest of a shortened request can be approved once there's room" {
  tab = all_decided()
  expect not tab.is_visible("Approve the rest of Bo's 8–13 Jul")
  withdraw_leave(tab, "Ann's 5–9 Jul")
  tab.click("Reopen Ann's 5–9 Jul")
  tab.click("Approve the rest of Bo's 8–13 Jul")
  expect tab.is_visible("That would shut out Ann's 5–9 Jul.")
  tab.click("Approve")
  expect tab.texts(css(".outcome")) == ["Waiting", "Waiting", "Approved", "Declined"]
}

test "approving the rest warns of a request that would lose the last of its days" {
  var plan = shop()
  id = plan.add_request(ann, dates(5, 9))
  expect plan.approve(id, dates(5, 5), july(5))
  plan.add_request(bo, dates(5, 9))
  tab = open_with(plan)
  expect tab.is_enabled("Approve 6–9 Jul only")
  tab.click("Requests")
  tab.click("Approve the rest of Ann's 5–9 Jul")
  expect tab.texts(css("dialog p")) == ["That would shut out Bo's 5–9 Jul."]
}

test "a declined request that's reopened and corrected goes to the front of the queue" {
  tab = open_with(busy_shop())
  tab.click(css(".entry", showing: "Di"))
  tab.click("Decline")
  tab.click("Requests")
  tab.click("Reopen Di's 7 Jul")
  tab.click("Edit Di's 7 Jul")
  tab.type("Last day", "2027-07-08")
  tab.click("Save")
  tab.click("Queue")
  expect tab.texts(css(".entry strong")) == ["Di", "Ann", "Bo", "Cy"]
  expect tab.texts(css(".entry .dates"))[0] == "7–8 Jul"
  expect tab.texts(css(".refused")) == ["Refused 1 Mar 2027"]
}

test "a request can be deleted, and the queue's keys do nothing here" {
  tab = open_with(busy_shop())
  tab.click("Requests")
  tab.press("a")
  tab.click("Delete Di's 7 Jul")
  expect tab.texts(css(".outcome")) == ["Waiting", "Waiting", "Waiting"]
}

test "a place that another tab gives away while the question is open isn't given twice" {
  tab = all_decided()
  withdraw_leave(tab, "Ann's 5–9 Jul")
  tab.click("Reopen Ann's 5–9 Jul")
  tab.click("Approve the rest of Bo's 8–13 Jul")

  other = open_tab("/")
  other.click(css(".entry", showing: "Ann"))
  other.click("Approve in full")

  tab.click("Approve")
  expect tab.is_visible("The plan changed in another tab, and that no longer fits.")
  expect tab.texts(css(".outcome"))[2] == "Shortened to 12–13 Jul"
}

test "a withdrawal names none or several that would come back, and they return in their turn" {
  var plan = team()
  for asked in [dates(5, 9), dates(19, 20)] { give_leave(edit plan, ann, asked) }
  plan.add_request(bo, dates(8, 8))
  plan.add_request(cy, dates(8, 9))
  tab = open_with(plan)
  for button in ["Decline", "Decline", "Requests", "Withdraw Ann's 19–20 Jul"] { tab.click(button) }
  expect tab.texts(css("dialog p")) == ["No declined request would fit as a result."]
  for button in ["Cancel", "Withdraw Ann's 5–9 Jul"] { tab.click(button) }
  expect tab.texts(css("dialog p"))
    == ["That brings Bo's 8 Jul and Cy's 8–9 Jul back to the queue."]
  confirm_withdrawal(tab)
  expect tab.is_visible("Withdrew Ann's 5–9 Jul. 2 requests came back to the queue.")
  tab.click("Queue")
  expect tab.texts(css(".entry strong")) == ["Cy", "Bo"]
  expect tab.texts(css(".outlook > *")) == ["Fits", "Shuts out 1", "Fits", "Shuts out 1"]
}
