import test_tabs { css }
import ./fixtures { busy_shop, shop }
import ./page_steps { open_with }

with test_tabs

test "requests are entered one after another, and a second press adds nothing" {
  tab = open_with(shop())
  tab.click("Add request")
  tab.type("Who is asking", "Di")
  tab.type("First day", "2027-07-05")
  tab.type("Last day", "2027-07-13")
  expect tab.is_visible("That's 4 working days for Di.")
  tab.click("Add to the queue")
  tab.click("Add to the queue")
  tab.type("Who is asking", "Bo")
  tab.type("First day", "2027-08-02")
  tab.click("Add to the queue")
  tab.click("Close")
  expect tab.texts(css(".entry strong")) == ["Di", "Bo"]
  expect tab.texts(css(".entry .dates")) == ["5–13 Jul", "2 Aug"]
}

test "dates that run backward, or have a mistyped year, are turned down" {
  tab = open_with(busy_shop())
  tab.click("Add request")
  tab.type("Who is asking", "Di")
  tab.type("First day", "0027-07-05")
  tab.click("Add to the queue")
  tab.type("First day", "2027-07-05")
  tab.type("Last day", "2027-07-04")
  expect tab.is_visible("The last day is before the first.")
  tab.click("Add to the queue")
  tab.type("Last day", "2072-07-09")
  expect tab.is_visible("A request can't be longer than a year.")
  tab.click("Add to the queue")
  tab.press("a")
  tab.click("Close")
  expect tab.is_visible("4 waiting")

  tab.click("Add request")
  expect tab.value("Last day") == ""
}

test "correcting a request drops a pick that's outside its new dates" {
  tab = open_with(busy_shop())
  tab.click("Fri 9 Jul, 0 spare")
  tab.click("Requests")
  tab.click("Edit Ann's 5–9 Jul")
  expect tab.value("Note (optional)") == "Seaside"
  tab.type("Last day", "2027-07-06")
  tab.click("Save")
  tab.click("Queue")
  expect tab.texts(css(".balance p")) == ["20 → 18", "Uses 2 days"]
}
