import test_tabs { css, open_tab }
import ./visits { busy_shop, open_with }

with test_tabs

// A browser that's killed can lose the last minute of what was written to the area :local.
test "decisions outlast a crash of the browser" {
  tab = open_with(busy_shop())
  on_disk = tab.stored(:local, "time-off")
  for key in ["a", "d"] { tab.press(key) }
  tab.store(:local, "time-off", on_disk, is_heard: false)
  tab.reload()
  expect tab.texts(css(".entry strong")) == ["Di", "Cy"]
}
