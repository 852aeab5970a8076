// Reads back each figure, on each screen, that a closed day changes.
import test_tabs { css }
import ./fixtures { ann, bo, busy_shop, cy, dates, give_leave, july, shop }
import ./page_steps { days_left, open_with, read_column }
import ./plan { Plan }

with test_tabs

// The shop is closed on Wed 7, Mon 12, Tue 20 and Thu 22 July.
fn with_holidays(take plan: Plan) -> Plan {
  for date in [7, 12, 20, 22] { plan.set_closed(july(date), true) }
  plan
}

test "a card and its chart leave closed days out" {
  tab = open_with(with_holidays(busy_shop()))
  expect tab.texts(css(".asked")) == ["5–9 Jul 2027 · 4 working days"]
  expect tab.texts(css(".day small")) == ["0 spare", "0 spare", "closed", "0 spare", "0 spare"]
  expect tab.texts(css(".shut-out .whose")) == ["Bo 8–13 Jul"]
  expect tab.texts(css(".shut-out small")) == ["At most 1 of 3 days"]

  // Di wouldn't have worked on the Monday anyway.
  expect tab.count(css(".cell.off")) == 4 * (2 + 2 + 2 + 4) + (4 + 4 + 4 + 3)
  expect tab.count(css(".spare")) == 2 * (20 - 4)
}

test "closed days cost nothing, in earlier leave or in the part on offer" {
  var plan = with_holidays(shop())
  give_leave(edit plan, cy, dates(6, 7))
  plan.add_request(cy, dates(19, 23))
  tab = open_with(plan)
  expect tab.texts(css(".verdict")) == [
    "The longest part that fits is 19–21 Jul (2 working days). The balance has only 2 days left.",
  ]
  expect tab.texts(css(".balance p")) == ["2 → 0", "Uses 2 days"]
  tab.click("Tue 20 Jul, closed")
  expect tab.is_disabled("Approve 20 Jul only")
}

test "the balances, the replies and the absence list leave closed days out" {
  var plan = with_holidays(shop())
  give_leave(edit plan, ann, dates(5, 9))
  give_leave(edit plan, cy, dates(19, 23))
  tab = open_with(plan)
  expect tab.count(css("p.alert")) == 0

  expect read_column(tab, "Team", "Days approved") == ["4", "0", "3", "0"]
  expect days_left(tab) == ["16", "20", "0", "20"]

  tab.click("Replies")
  expect tab.texts(css("article p:last-child")) == [
    "In all, that takes 4 days off your balance, and leaves 16.",
    "In all, that takes 3 days off your balance, and leaves 0.",
  ]

  tab.click("Absences")
  expect tab.texts(css("tbody tr > *")).chunks(5).map(row => row.join(" | ")) == [
    "Ann | Mon 5 Jul 2027 | Fri 9 Jul 2027 | Tue 13 Jul 2027 | 4",
    "Cy | Mon 19 Jul 2027 | Fri 23 Jul 2027 | Mon 26 Jul 2027 | 3",
  ]
}

test "a reply blames neither the cover nor the balance for a closed day" {
  var plan = with_holidays(shop())
  give_leave(edit plan, ann, dates(5, 7))
  for id in [plan.add_request(bo, dates(7, 9)), plan.add_request(cy, dates(19, 23))] {
    plan.decline(id, july(5))
  }

  tab = open_with(plan)
  tab.click("Replies")
  expect tab.is_visible("I'm sorry, but I can't approve 7–9 Jul 2027.")
  expect tab.is_visible("I'm sorry, but I can't approve 19–23 Jul 2027.")
}

test "a request's length leaves closed days out, in the table and in the form" {
  tab = open_with(with_holidays(busy_shop()))
  expect read_column(tab, "Requests", "Working days") == ["4", "0", "3", "3"]
  tab.click("Edit Ann's 5–9 Jul")
  expect tab.is_visible("That's 4 working days for Ann.")
}
