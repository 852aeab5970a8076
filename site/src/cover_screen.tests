import test_tabs { css }
import ./fixtures { busy_shop, team }
import ./page_steps { open_with }
import ./person { Profile }

with test_tabs

test "a minimum shows how many work that day, and changes what fits" {
  tab = open_with(busy_shop())
  tab.click("Cover")
  tab.type("Keys on Monday", "2")
  tab.type("Whole team on Saturday", "1")
  tab.press("enter")
  expect tab.texts(css(".minimum small"))[..8]
    == ["of 3", "of 4", "of 4", "of 4", "of 3", "only 0", "of 0", "all 2"]
  tab.click("Queue")
  expect tab.is_enabled("Approve 6–9 Jul only")
}

test "a negative minimum isn't saved" {
  tab = open_with(busy_shop())
  tab.click("Cover")
  tab.type("Keys on Monday", "-1")
  tab.click("Queue")
  tab.click("Cover")
  expect tab.value("Keys on Monday") == "1"
}

test "a closed day costs nothing, even if it's added twice" {
  tab = open_with(busy_shop())
  tab.click("Cover")
  for _ in 0..2 {
    tab.type("Date", "2027-07-07")
    tab.click("Add closed day")
  }

  tab.click("Queue")
  expect tab.texts(css(".balance p")) == ["20 → 16", "Uses 4 days"]
  tab.click("Cover")
  tab.click("Remove 7 Jul 2027")
  tab.click("Queue")
  expect tab.texts(css(".balance p")) == ["20 → 15", "Uses 5 days"]
}

test "a skill that nobody has any more keeps its row until its minimums are zero" {
  var plan = team()
  plan.add_person(Profile { name: "Zoe", skills: ["Till"] })
  plan.set_minimum("Till", 0, 1)
  tab = open_with(plan)
  for button in ["Team", "Remove Zoe", "Remove", "Cover"] { tab.click(button) }
  expect tab.texts(css("tbody strong")) == ["Whole team", "Keys", "Till"]
  expect tab.texts(css("[aria-label='Till on Monday'] + small")) == ["only 0"]
  expect tab.count(css("p.alert")) == 0
  tab.type("Till on Monday", "0")
  tab.press("enter")
  expect tab.texts(css("tbody strong")) == ["Whole team", "Keys"]
}
