// A form stays open in one tab while another changes the same record.
import test_tabs { BrowserTab, css, open_tab }
import ./fixtures { add_booking, ann, busy_shop, cy, dates, give_leave, july, team, tess }
import ./page_steps { as_saved, choose_from_menu, confirm_withdrawal, days_left, open_with }
import ./person { Profile }

with test_tabs

fn edit_ann(tab: BrowserTab) {
  tab.click("Team")
  tab.click("Edit Ann")
}

test "saving a new pattern keeps the balance that another tab has corrected" {
  (first, second) = (open_with(busy_shop()), open_tab("/"))
  for tab in [first, second] { edit_ann(tab) }
  second.type("Starting balance", "7")
  second.click("Save")
  first.click("Fri")
  first.click("Save")
  expect days_left(first)[0] == "7"
}

test "a correction to a request that another tab has approved doesn't seem to be saved" {
  (first, second) = (open_with(busy_shop()), open_tab("/"))
  first.click("Requests")
  first.click("Edit Ann's 5–9 Jul")
  first.type("Last day", "2027-07-06")
  second.click("Approve in full")
  first.press_in("Note (optional)", "enter")
  expect first.is_visible("This request is no longer waiting, so it can't be corrected.")
  expect first.value("Last day") == "2027-07-06"
}

table Field | form: Str            | label: Str                | typed: Str {
  name      | "Edit Ann"           | "Name"                    | "Anne"
  balance   | "Edit Ann"           | "Starting balance"        | "7"
  refusal   | "Edit Ann"           | "Last refused (optional)" | "2026-12-01"
  skills    | "Edit Ann"           | "Skills"                  | "Till"
  pattern   | "Edit Ann"           | "Fri"                     | ""
  dates     | "Edit Ann's 5–9 Jul" | "Last day"                | "2027-07-06"
  note      | "Edit Ann's 5–9 Jul" | "Note (optional)"         | "Hills"
}

fn Field.open_form(self, tab: BrowserTab) {
  tab.click(if self is :dates | :note { "Requests" } else { "Team" })
  tab.click(@form)
}

fn Field.change(self, tab: BrowserTab) {
  if self is :pattern { tab.click(@label) } else { tab.type(@label, @typed) }
  tab.click("Save")
}

test "a form saves each field that was changed in it, and no other" {
  set_time_limit(5m)
  field = each(Field.all)
  (first, second) = (open_with(busy_shop()), open_tab("/"))
  for tab in [first, second] { field.open_form(tab) }
  field.change(second)
  expect second.is_enabled("Undo the last change")
  changed = second.stored(:unsent, "time-off")
  first.click("Save")
  expect changed is not none and first.stored(:unsent, "time-off") == changed
}

fn add_request(tab: BrowserTab, name: Str, first: Str, last: Str) {
  tab.click("Add request")
  tab.type("Who is asking", name)
  tab.type("First day", first)
  tab.type("Last day", last)
  for button in ["Add to the queue", "Close"] { tab.click(button) }
}

test "a form for a request that was undone doesn't change the next one that's added" {
  set_time_limit(120s)
  (first, second) = (open_with(team()), open_tab("/"))
  add_request(second, "Ann", "2027-07-05", "2027-07-09")
  for button in ["Requests", "Edit Ann's 5–9 Jul"] { first.click(button) }
  first.type("Last day", "2027-07-06")
  second.click("Undo the last change")
  add_request(second, "Bo", "2027-08-02", "2027-08-13")
  first.click("Save")
  expect not first.screen().contains("Saved")
  expect first.has_text(css("dialog [role=alert]"), "This request is gone")
  first.click("Cancel")
  expect first.texts(css("tbody tr > :nth-child(-n+2)")) == ["Bo", "2–13 Aug 2027"]
}

test "a question about removing Ann removes nobody from the example" {
  set_time_limit(120s)
  (first, second) = (open_with(team()), open_tab("/"))
  first.resize(1280, 1400)
  for button in ["Team", "Remove Ann"] { first.click(button) }
  choose_from_menu(second, "Load the example")
  second.click("Replace")
  first.click("Remove")
  expect first.count(css(".person")) == 13 and not first.screen().contains("Removed Ann")
  expect first.has_text(css(".toast"), "Ann is gone")
}

test "a request that's entered again, just as it was, is another request" {
  set_time_limit(120s)
  (first, second) = (open_with(team()), open_tab("/"))
  add_request(second, "Ann", "2027-07-05", "2027-07-09")
  first.click("Fri 9 Jul, 0 spare")
  expect first.is_visible("Approve 9 Jul only")
  second.click("Undo the last change")
  add_request(second, "Ann", "2027-07-05", "2027-07-09")
  expect first.is_visible("Approve in full")
}

test "a form stays with its record through a new name, new dates, and a removal that's undone" {
  set_time_limit(120s)
  (first, second) = (open_with(busy_shop()), open_tab("/"))
  (mine, theirs) = each((Field.balance, Field.name), (Field.note, Field.dates))
  for tab in [first, second] { mine.open_form(tab) }
  theirs.change(second)
  for button in ["Team", if theirs is :name { "Remove Anne" } else { "Remove Ann" }, "Remove"] {
    second.click(button)
  }

  expect first.has_text(css("dialog [role=alert]"), "is gone")
  second.click("Undo the last change")
  mine.change(first)
  row = first.texts(css("tbody tr > *"))
  expect row[4] == mine.typed
  expect if theirs is :name { row[0].ends_with("Anne") } else { row[1] == "5–6 Jul 2027" }
}

test "a person who was chosen isn't swapped for the one who gets their number" {
  set_time_limit(120s)
  (first, second) = (open_with(team()), open_tab("/"))
  first.click("Add request")
  first.type("Who is asking", "Ann")
  first.type("First day", "2027-10-04")
  choose_from_menu(second, "Load the example")
  second.click("Replace")
  expect first.value("Who is asking") == ""
  expect first.is_visible("Ann is gone, or the plan has been replaced.")
  first.type("Who is asking", "Priya Nair")
  first.click("Add to the queue")
  expect first.is_visible("Added Priya Nair's 4 Oct.")
}

test "a question about leave that's been moved, or a booking that's been cancelled, does nothing" {
  set_time_limit(120s)
  var plan = team()
  add_booking(edit plan, tess, july(8))
  for who in [ann, cy] { give_leave(edit plan, who, dates(8, 8)) }
  (first, second) = (open_with(plan), open_tab("/"))
  for button in ["Cover", "Cancel Tess's extra day on 8 Jul 2027", "Cancel it"] {
    for tab in [second, first] { tab.click(button) }
  }

  expect first.is_visible(
    "That extra day is gone, or the plan has been replaced. Nothing was changed."
  )

  for button in ["Requests", "Withdraw Ann's 8 Jul"] { first.click(button) }
  for button in ["Requests", "Change dates of Ann's 8 Jul"] { second.click(button) }
  second.type("First day", "2027-07-07")
  second.click("Save")
  confirm_withdrawal(first)
  expect first.is_visible(
    "That request is gone, or has changed since it was shown. Nothing was changed."
  )
  expect first.texts(css(".outcome")) == ["Approved", "Approved"]
}

test "each dialog says once that its record is gone, though another has its number" {
  set_time_limit(120s)
  request_is_gone = "This request is gone, or the plan has been replaced."
  (screen, opener, alert) = each(
    ("Team", "Edit Ann", "Ann is gone, or the plan has been replaced."),
    ("Requests", "Edit Ann's 19 Jul", request_is_gone),
    ("Requests", "Change dates of Ann's 5–9 Jul", request_is_gone),
    ("Requests", "Find a stand-in for Ann's 5–9 Jul", request_is_gone),
  )
  var plan = team()
  give_leave(edit plan, cy, dates(8, 8))
  expect plan.approve(plan.add_request(ann, dates(5, 9)), dates(5, 7), july(5))
  plan.add_request(ann, dates(19, 19))
  tab = open_with(plan)
  for button in [screen, opener] { tab.click(button) }
  expect tab.count(css("dialog [role=alert]")) == 0
  plan.set_profile(ann, Profile { name: "Zoe" })
  tab.store(:unsent, "time-off", as_saved(plan))
  expect tab.texts(css("dialog [role=alert]")) == [alert]
}
