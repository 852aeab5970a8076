// A form stays open in one tab while another changes the same record.
import test_tabs { BrowserTab, css, open_tab }
import ./visits { busy_shop, open_with }

with test_tabs

fn edit_ann(tab: BrowserTab) {
  tab.click("Team")
  tab.click("Edit Ann")
}

test "saving a new pattern keeps the balance that another tab has corrected" {
  (first, second) = (open_with(busy_shop()), open_tab("/"))
  for tab in [first, second] { edit_ann(tab) }
  second.type("Starting balance", "7")
  second.click("Save")
  first.click("Fri")
  first.click("Save")
  expect first.texts(css("tbody tr > :nth-child(5)"))[0] == "7"
}

test "a correction to a request that another tab has approved doesn't seem to be saved" {
  (first, second) = (open_with(busy_shop()), open_tab("/"))
  first.click("Requests")
  first.click("Edit Ann's 5–9 Jul")
  first.type("Last day", "2027-07-06")
  second.click("Approve all")
  first.press_in("Note (optional)", "enter")
  expect first.is_visible("This request is no longer waiting, so it can't be corrected.")
  expect first.value("Last day") == "2027-07-06"
}
