// Reads back when people were last refused, and where that puts them in the queue.
import test_tabs { BrowserTab, css, open_blank_tab, open_tab }
import ./fixtures { ann, bo, cy, dates, give_leave, july, trio }
import ./page_steps { days_left, last_refused, open_backup, open_with, withdraw_leave }

with test_tabs

fn waiting(tab: BrowserTab) -> List<Text> {
  tab.click("Queue")
  tab.texts(css(".entry strong"))
}

// Ann and Bo are waiting for 12 and 13 July. Ann's 19 July was declined, and then Bo's 20 July.
fn both_declined() -> BrowserTab {
  var plan = trio()
  for (who, date) in [(ann, 12), (bo, 13), (ann, 19), (bo, 20)] {
    plan.add_request(who, dates(date, date))
  }

  tab = open_with(plan)
  for asked in ["19 Jul", "20 Jul"] {
    tab.click(css(".entry", showing: asked))
    tab.click("Decline")
  }

  tab
}

test "deleting declined requests keeps their refusals, until one is cleared in the form" {
  set_time_limit(120s)
  tab = both_declined()
  expect waiting(tab) == ["Bo", "Ann"]
  for leave in ["Bo's 20 Jul", "Ann's 19 Jul"] {
    tab.click("Requests")
    tab.click("Delete {leave}")
    for _ in 0..2 {
      expect waiting(tab) == ["Bo", "Ann"]
      expect last_refused(tab) == ["1 Mar 2027", "1 Mar 2027", "Never"]
      tab.reload()
    }
  }

  for button in ["Team", "Edit Bo"] { tab.click(button) }
  expect tab.value("Last refused (optional)") == "2027-03-01"
  tab.type("Starting balance", "24")
  tab.click("Save")
  expect waiting(tab) == ["Bo", "Ann"]

  for button in ["Team", "Edit Bo"] { tab.click(button) }
  tab.type("Last refused (optional)", "")
  tab.click("Save")
  expect waiting(tab) == ["Ann", "Bo"]
  expect last_refused(tab) == ["1 Mar 2027", "Never", "Never"]
}

test "a form that was open in another tab doesn't erase a deleted request's refusal" {
  set_time_limit(120s)
  (tab, other) = (both_declined(), open_tab("/"))
  for button in ["Team", "Edit Bo"] { other.click(button) }
  for button in ["Requests", "Delete Bo's 20 Jul"] { tab.click(button) }
  other.type("Starting balance", "24")
  other.click("Save")
  expect waiting(tab) == ["Bo", "Ann"]
}

// Today is 1 March, so this refusal was recorded by a clock that was ahead.
test "a deleted refusal that's dated after today doesn't stop the form from saving" {
  var plan = trio()
  id = plan.add_request(bo, dates(12, 12))
  plan.decline(id, july(5))
  plan.delete_request(id)
  tab = open_with(plan)
  for button in ["Team", "Edit Bo"] { tab.click(button) }
  tab.type("Starting balance", "24")
  tab.click("Save")
  expect days_left(tab) == ["25", "24", "25"]
  expect last_refused(tab) == ["Never", "5 Jul 2027", "Never"]
}

test "a cut from five days to one is a refusal, which stays when the rest is approved" {
  set_time_limit(120s)
  var plan = trio()
  give_leave(edit plan, cy, dates(6, 9))
  plan.add_request(ann, dates(12, 12))
  plan.add_request(bo, dates(13, 13))
  plan.add_request(bo, dates(5, 9))
  tab = open_with(plan)
  tab.click(css(".entry", showing: "5–9 Jul"))
  tab.click("Approve 5 Jul only")
  expect waiting(tab) == ["Bo", "Ann"]
  expect last_refused(tab) == ["Never", "1 Mar 2027", "Never"]
  expect days_left(tab) == ["25", "24", "21"]
  tab.click("Undo the last change")
  expect last_refused(tab) == ["Never", "Never", "Never"]

  tab.click("Redo")
  withdraw_leave(tab, "Cy's 6–9 Jul")
  expect tab.texts(css(".outcome")) == ["Shortened to 5 Jul", "Withdrawn", "Waiting", "Waiting"]
  for button in ["Approve the rest of Bo's 5–9 Jul", "Approve"] { tab.click(button) }
  expect last_refused(tab) == ["Never", "1 Mar 2027", "Never"]
  expect days_left(tab) == ["25", "20", "25"]
}

test "exactly half isn't a refusal, and a weekend doesn't count toward it" {
  var plan = trio()
  plan.add_request(bo, dates(8, 13))
  tab = open_with(plan)
  for button in ["Thu 8 Jul, 0 spare", "Fri 9 Jul, 0 spare", "Approve 8–9 Jul only"] {
    tab.click(button)
  }

  expect last_refused(tab) == ["Never", "Never", "Never"]

  for button in ["Undo the last change", "Queue"] { tab.click(button) }
  for button in ["Fri 9 Jul, 0 spare", "Sun 11 Jul, off", "Approve 9–11 Jul only"] {
    tab.click(button)
  }

  expect last_refused(tab) == ["Never", "1 Mar 2027", "Never"]
}

test "days that were leave already don't count toward half" {
  var plan = trio()
  give_leave(edit plan, bo, dates(5, 7))
  plan.add_request(bo, dates(5, 9))
  tab = open_with(plan)
  for button in ["Thu 8 Jul, 0 spare", "Approve 8 Jul only"] { tab.click(button) }
  expect last_refused(tab) == ["Never", "Never", "Never"]
}

test "a deep cut in a plan or a backup from before that rule is still no refusal" {
  set_time_limit(120s)

  // Bo asked for 5–9 July, and was given 5 July.
  earlier = `{"rota":{"people":[[1,{"profile":{"name":"Bo",`
    + `"pattern":[true,true,true,true,true,false,false],"skills":[],"allowance":20},`
    + `"leave":[[2,{"first":21004,"last":21004}]]}]],"needs":[],"closed":[]},`
    + `"requests":[[2,{"who":1,"asked":{"first":21004,"last":21008},"note":"",`
    + `"status":{"approved":{"first":21004,"last":21004}}}]],"next_number":3}`
  is_backup = each(false, true)
  tab = open_blank_tab()
  if not is_backup { tab.store(:local, "time-off", `{"plan":` + earlier + "}") }
  tab.visit("/")
  if is_backup { open_backup(tab, earlier) }
  expect last_refused(tab) == ["Never"]
  expect days_left(tab) == ["19"]
}
