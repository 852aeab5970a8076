import test_tabs { css, open_tab }
import ./fixtures { busy_shop }
import ./page_steps { open_with }

with test_tabs

test "a first visit lists the example's requests, with the most recently refused first" {
  tab = open_tab("/")
  expect tab.is_visible("24 waiting")
  expect tab.texts(css(".entry strong"))[..5]
    == ["Priya Nair", "Priya Nair", "Aisha Khan", "Aisha Khan", "Leo Martin"]
  expect tab.texts(css(".entry .badge"))[..5] == ["Fits", "Fits", "Part fits", "Fits", "No room"]
}

test "each entry says how many requests its approval would shut out" {
  tab = open_with(busy_shop())
  expect tab.texts(css(".outlook small")) == ["Shuts out 2", "Shuts out 1", "Shuts out 1", ""]
  tab.click("Decline")
  expect tab.texts(css(".outlook small")) == ["", "", ""]
}
