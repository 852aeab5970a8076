import test_tabs { css, open_tab }

with test_tabs

test "a first visit lists the example's requests, with the most recently refused first" {
  tab = open_tab("/")
  expect tab.is_visible("24 waiting")
  expect tab.texts(css(".entry strong"))[..5]
    == ["Priya Nair", "Priya Nair", "Aisha Khan", "Aisha Khan", "Leo Martin"]
  expect tab.texts(css(".entry .badge"))[..5] == ["Fits", "Fits", "Part fits", "Fits", "No room"]
}
