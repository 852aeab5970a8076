import test_tabs { css, open_tab }
import ./fixtures { busy_shop }
import ./page_steps { open_with }

with test_tabs

test "a queue is worked through, by approving, shortening and declining" {
  tab = open_with(busy_shop())
  tab.click("Approve in full")
  expect tab.texts(css(".entry .badge")) == ["Part fits", "No room", "Part fits"]
  tab.click("Approve 12–13 Jul only")
  expect tab.is_disabled("Approve in full")
  tab.click("Decline")
  tab.reload()
  expect tab.texts(css(".entry strong")) == ["Cy"]
}

test "days that are picked by hand are the ones that are approved" {
  tab = open_with(busy_shop())
  tab.click("Mon 5 Jul, 0 spare")
  tab.click("Tue 6 Jul, 0 spare")
  tab.click("Approve 5–6 Jul only")
  expect tab.texts(css(".entry .badge")) == ["Fits", "Fits", "Part fits"]
  tab.click("Replies")
  expect tab.is_visible("I can't give you all of 5–9 Jul 2027, but 5–6 Jul is approved.")
}

test "days that don't fit, or that aren't worked, can't be approved even by a key" {
  tab = open_with(busy_shop())
  tab.press("a")
  tab.click("Sat 10 Jul, off")
  expect tab.is_disabled("Approve 10 Jul only")
  tab.press("a")
  tab.click("Fri 9 Jul, 1 short")
  expect tab.is_disabled("Approve 9–10 Jul only")
  tab.press("a")
  expect tab.is_visible("3 waiting")
}

test "a double click or a held key decides only one request" {
  tab = open_with(busy_shop())
  tab.double_click("Decline")
  expect tab.is_visible("3 waiting")
  tab.key_down("d")
  tab.key_repeat("d")
  tab.key_up("d")
  expect tab.is_visible("2 waiting")
}

test "a toast undoes the latest decision, and Redo makes it again" {
  tab = open_with(busy_shop())
  tab.press("j")
  tab.press("a")
  tab.press("d")
  expect tab.is_visible("Declined 5–9 Jul for Ann.")
  tab.click("Undo")
  expect tab.texts(css(".entry strong")) == ["Ann", "Di", "Cy"]
  tab.click("Redo")
  expect tab.texts(css(".entry strong")) == ["Di", "Cy"]
}

test "the keys step back, undo and redo, and a reload forgets what could be undone" {
  tab = open_with(busy_shop())
  tab.press("k")
  tab.press("d")
  expect tab.texts(css(".entry strong")) == ["Ann", "Bo", "Di"]

  // The refusal is undone too, or Cy would be first.
  tab.press("control+z")
  expect tab.texts(css(".entry strong")) == ["Ann", "Bo", "Di", "Cy"]
  tab.press("control+shift+z")
  tab.reload()
  expect tab.texts(css(".entry strong")) == ["Ann", "Bo", "Di"]
  expect tab.is_disabled("Undo the last change")
}

test "two tabs can't give away the same place, or undo each other's work" {
  first = open_with(busy_shop())
  second = open_tab("/")
  second.click("Previous request")
  second.click("Decline")
  second.click(css(".entry", showing: "Di"))
  expect second.is_enabled("Approve in full") and second.is_enabled("Undo the last change")
  first.click("Approve in full")
  expect second.is_disabled("Approve in full") and second.is_disabled("Undo the last change")
}

test "a decision leads to the front of the queue, and Undo back to its card" {
  tab = open_with(busy_shop())
  tab.click(css(".entry", showing: "Di"))
  tab.click("Decline")
  expect tab.texts(css(".request h2")) == ["Ann"]
  tab.click("Undo the last change")
  expect tab.texts(css(".request h2")) == ["Di"]
}

test "an empty queue adds up its decisions, and ignores the keys" {
  tab = open_with(busy_shop())
  for key in ["d", "d", "d", "a", "a", "d", "j"] { tab.press(key) }
  expect tab.texts(css(".tally dd")) == ["0", "1", "3"]
}
