// A form is saved in a tab that has missed another's change. Its record is still there, so it's the
// rule's own answer that decides whether the form is finished.
import json
import test_tabs { BrowserTab, css }
import ./fixtures { add_booking, ann, cy, dates, give_leave, july, team, tess }
import ./marks
import ./page_steps { fill_in_booking, open_with }
import ./plan { Plan }

with test_tabs

// Every record has the same mark each time, so the page finds it whatever has changed.
fn with_marks(plan: Plan) -> Text {
  json.fill(`{"plan": ?, "marks": ?}`, plan, marks.renew(plan, "mark"))
}

fn open_marked(plan: Plan) -> BrowserTab {
  tab = open_with(plan)
  tab.store(:unsent, "time-off", with_marks(plan))
  tab
}

fn save_unheard(tab: BrowserTab, plan: Plan) {
  tab.store(:unsent, "time-off", with_marks(plan), is_heard: false)
}

test "a booking keeps its date if it's been ruled out, and not if it's been made already" {
  is_closed = each(true, false)
  var plan = team()
  tab = open_marked(plan)
  fill_in_booking(tab, "Tess", 8)
  if is_closed { plan.set_closed(july(8), true) } else { add_booking(edit plan, tess, july(8)) }
  save_unheard(tab, plan)
  tab.click("Book")
  expect (tab.value("Extra day"), tab.texts(css(".extra-days [role=alert]")))
    == if is_closed { ("2027-07-08", ["Thu 8 Jul is a closed day."]) } else { ("", []) }
  expect tab.is_disabled("Undo the last change")
}

test "new dates stay in their form if they've been given away, and not if they're saved already" {
  is_given_away = each(true, false)
  var plan = team()
  id = give_leave(edit plan, ann, dates(5, 9))
  tab = open_marked(plan)
  for button in ["Requests", "Change dates of Ann's 5–9 Jul"] { tab.click(button) }
  tab.type("Last day", "2027-07-15")
  if is_given_away {
    give_leave(edit plan, cy, dates(15, 15))
  } else {
    expect plan.change_dates(id, dates(5, 15))
  }

  save_unheard(tab, plan)
  tab.click("Save")
  expect tab.count(css("dialog")) == Int(is_given_away)
  expect tab.is_visible("These dates don't fit. Whole team cover would fall short on Thu 15 Jul.")
    == is_given_away
  expect tab.is_disabled("Undo the last change")
}

test "a correction stays in its form if the request has been declined" {
  var plan = team()
  id = plan.add_request(ann, dates(5, 9))
  tab = open_marked(plan)
  for button in ["Requests", "Edit Ann's 5–9 Jul"] { tab.click(button) }
  tab.type("Last day", "2027-07-06")
  plan.decline(id, july(5))
  save_unheard(tab, plan)
  tab.click("Save")
  expect tab.texts(css("dialog [role=alert]"))
    == ["This request is no longer waiting, so it can't be corrected."]
  expect tab.value("Last day") == "2027-07-06" and tab.is_disabled("Undo the last change")
}
