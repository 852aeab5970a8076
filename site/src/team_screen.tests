import test_tabs { css, open_tab }
import ./fixtures { busy_shop }
import ./page_steps { days_left, last_refused, open_with, read_column }

with test_tabs

test "the table shows what the decisions took from each balance" {
  tab = open_with(busy_shop())
  for key in ["a", "a", "d", "a"] { tab.press(key) }
  expect read_column(tab, "Team", "Days approved") == ["5", "2", "3", "0"]
  expect days_left(tab) == ["15", "18", "0", "20"]
  expect last_refused(tab) == ["Never", "Never", "Never", "1 Mar 2027"]
  expect tab.count(css(".pattern[aria-label='Tue, Wed, Thu']")) == 1

  tab.click("Edit Ann")
  tab.click("Fri")
  tab.click("Save")
  expect days_left(tab)[0] == "16"
}

test "a new person counts toward a skill's cover, however it's capitalized" {
  tab = open_with(busy_shop())
  tab.click("Team")
  tab.click("Add person")
  tab.type("Name", "Zoe")
  tab.type("Skills", "keys")
  tab.click("Save")
  tab.click("Queue")
  expect tab.is_visible("Nobody. Every request that fits now would still fit.")
}

test "an earlier refusal moves someone to the front" {
  tab = open_with(busy_shop())
  tab.click("Team")
  tab.click("Edit Di")
  tab.type("Last refused (optional)", "2026-12-01")
  tab.click("Save")
  tab.click("Queue")
  expect tab.texts(css(".entry strong")) == ["Di", "Ann", "Bo", "Cy"]
  expect tab.texts(css(".refused")) == ["Refused 1 Dec 2026"]
}

test "a repeated name, a bad balance or a refusal in the future isn't saved" {
  tab = open_with(busy_shop())
  tab.click("Team")
  tab.click("Add person")
  tab.type("Name", " ann ")
  expect tab.is_visible("Someone already has that name.") and tab.is_disabled("Save")
  tab.type("Name", "Zoe")
  tab.type("Starting balance", "-1")
  tab.click("Save")
  tab.type("Starting balance", "5")
  tab.type("Last refused (optional)", "2030-01-01")
  tab.click("Save")
  tab.click("Cancel")
  expect tab.texts(css(".person strong")) == ["Ann", "Bo", "Cy", "Di"]
}

test "removing a person removes their requests" {
  tab = open_with(busy_shop())
  tab.click("Team")
  tab.click("Remove Ann")
  tab.click("Remove")
  tab.click("Queue")
  expect tab.texts(css(".entry strong")) == ["Bo", "Di", "Cy"]
}

test "the whole of a working week shows in a narrow window" {
  tab = open_with(busy_shop())
  tab.resize(800, 600)
  tab.click("Team")
  expect not tab.overflows_horizontally(css("td:has(.pattern)"))
}

test "the heading of the last refusal shows whole in a wide window" {
  tab = open_with(busy_shop())
  tab.resize(1280, 800)
  tab.click("Team")
  expect tab.texts(css("thead th:nth-child(6)")) == ["Last refused"]
  expect not tab.overflows_horizontally(css("thead th:nth-child(6) *"))
}

test "anyone with no working days is called a temp, as one person in the example is" {
  tab = open_tab("/")
  tab.resize(1280, 1400)
  tab.click("Team")
  expect tab.texts(css("tr:has(.temp) strong")) == ["Robin Hale"]
  expect tab.texts(css("tr:has(.temp) .badge")) == ["Temp", "Vet", "Surgery"]
  for button in ["Edit Robin Hale", "Sun", "Save"] { tab.click(button) }
  expect not tab.is_visible("Temp")
  tab.click("Cover")
  expect tab.is_visible("Extra days") and tab.count(css(".extra-days tr")) == 0
}
