import test_tabs { css, open_blank_tab }
import ./fixtures { ann, busy_shop, dates, shop, team }
import ./page_steps { as_saved, open_with }

with test_tabs

// A browser that's killed can lose the last minute of what was written to the area :local.
test "decisions outlast a crash of the browser" {
  tab = open_with(busy_shop())
  on_disk = tab.stored(:local, "time-off")
  for key in ["a", "d"] { tab.press(key) }
  tab.store(:local, "time-off", on_disk, is_heard: false)
  tab.reload()
  expect tab.texts(css(".entry strong")) == ["Di", "Cy"]
}

test "a plan that an earlier version saved is carried on" {
  tab = open_blank_tab()
  tab.store(:local, "time-off", as_saved(busy_shop()))
  tab.visit("/")
  expect tab.texts(css(".entry strong")) == ["Ann", "Bo", "Di", "Cy"]
  tab.press("a")
  tab.reload()
  expect tab.texts(css(".entry strong")) == ["Bo", "Di", "Cy"]
}

test "Undo goes back two hundred changes" {
  set_time_limit(5m)
  tab = open_with(shop())
  tab.click("Cover")
  tab.focus("Keys on Sunday")
  for _ in 0..201 { tab.press("up") }
  tab.focus("Cover")
  for _ in 0..201 { tab.press("control+z") }
  expect tab.value("Keys on Sunday") == "1"
}

test "a decision that doesn't fit in the browser's storage lasts until a reload, and says so" {
  var one_waiting = team()
  one_waiting.add_request(ann, dates(5, 9))
  tab = open_with(one_waiting)
  tab.set_storage_full(true)
  tab.click("Approve in full")
  expect tab.is_visible("Every request has an answer")
  expect tab.screen().contains("Your changes couldn't be saved on this device.")
  tab.reload()
  expect tab.texts(css(".entry strong")) == ["Ann"] and tab.is_visible("1 waiting")
}
