// Reads back when people were last refused, and where that puts them in the queue.
import test_tabs { BrowserTab, css, open_tab }
import ./fixtures { ann, bo, span, trio }
import ./visits { open_with }

with test_tabs

fn waiting(tab: BrowserTab) -> List<Text> {
  tab.click("Queue")
  tab.texts(css(".entry strong"))
}

// What Team shows for Ann, Bo and Cy.
fn last_refused(tab: BrowserTab) -> List<Text> {
  tab.click("Team")
  tab.texts(css("tbody tr > :nth-child(6)"))
}

// Ann and Bo are waiting for 12 and 13 July. Ann's 19 July was declined, and then Bo's 20 July.
fn both_declined() -> BrowserTab {
  var plan = trio()
  for (who, day) in [(ann, 7), (bo, 8), (ann, 14), (bo, 15)] {
    plan.add_request(who, span(day, day))
  }

  tab = open_with(plan)
  for dates in ["19 Jul", "20 Jul"] {
    tab.click(css(".entry", showing: dates))
    tab.click("Decline")
  }

  tab
}

test "deleting declined requests keeps their refusals, until one is cleared in the form" {
  tab = both_declined()
  expect waiting(tab) == ["Bo", "Ann"]
  for leave in ["Bo's 20 Jul", "Ann's 19 Jul"] {
    tab.click("Requests")
    tab.click("Delete {leave}")
    for _ in 0..2 {
      expect waiting(tab) == ["Bo", "Ann"]
      expect last_refused(tab) == ["1 Mar 2027", "1 Mar 2027", "Never"]
      tab.reload()
    }
  }

  for button in ["Team", "Edit Bo"] { tab.click(button) }
  expect tab.value("Last refused (optional)") == "2027-03-01"
  tab.type("Starting balance", "24")
  tab.click("Save")
  expect waiting(tab) == ["Bo", "Ann"]

  for button in ["Team", "Edit Bo"] { tab.click(button) }
  tab.type("Last refused (optional)", "")
  tab.click("Save")
  expect waiting(tab) == ["Ann", "Bo"]
  expect last_refused(tab) == ["1 Mar 2027", "Never", "Never"]
}

test "a form that was open in another tab doesn't erase a deleted request's refusal" {
  (tab, other) = (both_declined(), open_tab("/"))
  for button in ["Team", "Edit Bo"] { other.click(button) }
  for button in ["Requests", "Delete Bo's 20 Jul"] { tab.click(button) }
  other.type("Starting balance", "24")
  other.click("Save")
  expect waiting(tab) == ["Bo", "Ann"]
}
