import test_tabs { BrowserTab, css }
import ./fixtures { book }
import ./july_team { ann, dates, team }
import ./visits { open_with }

with test_tabs

// Today is Monday, March 1, which `dates` counts as this date in July.
const today = -121

// The days that the warning names, or none if there's no warning.
fn short_on(tab: BrowserTab) -> Text? {
  warning = copy try tab.texts(css("p.alert.danger")).first()
  (try warning.cut_text("leaves you short on ").1).cut('.').0
}

test "last summer's leave doesn't hide a day that's really short" {
  set_time_limit(120s)
  var plan = team()
  for asked in [dates(5 - 364, 16 - 364), dates(8, 8)] { book(edit plan, ann, asked) }
  tab = open_with(plan)
  for button in ["Team", "Remove Bo", "Remove"] { tab.click(button) }
  expect short_on(tab) == "Thu 8 Jul"
  for button in ["Requests", "Withdraw Ann's 8 Jul"] { tab.click(button) }
  tab.click(css("dialog button", text: "Withdraw"))
  expect short_on(tab) is none
}

test "the warning names today, and not last week" {
  var plan = team()
  book(edit plan, ann, dates(today - 7, today))
  tab = open_with(plan)
  tab.click("Cover")
  tab.type("Whole team on Monday", "5")
  tab.press("enter")
  expect short_on(tab) == "Mon 1 Mar"
}
