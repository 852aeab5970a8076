import test_tabs { BrowserTab, TabStorageArea, css, open_tab, wait }
import ./fixtures { busy_shop }
import ./page_steps { open_with }

with test_tabs

const broken = `{"plan": broken`

fn open_damaged(area: TabStorageArea, text: Str = broken) -> BrowserTab {
  tab = open_with(busy_shop())
  tab.store(:local, "time-off", none, is_heard: false)
  tab.store(area, "time-off", text, is_heard: false)
  tab.reload()
  tab
}

fn warns(tab: BrowserTab) -> Bool {
  tab.texts(css("p.alert")).any(text => text.contains("couldn't be read"))
}

fn downloaded(tab: BrowserTab) -> List<Text> {
  earlier = tab.downloads().size
  tab.click("Download it")
  tab.downloads()[earlier..].map(file => file.text())
}

test "an unreadable plan can be downloaded through changes and reloads, until it's dismissed" {
  set_time_limit(120s)
  tab = open_damaged(each(TabStorageArea.unsent, :local))
  expect warns(tab) and downloaded(tab) == [broken]
  for button in ["Start with my own team", "Team", "Add person"] { tab.click(button) }
  tab.type("Name", "Ann")
  tab.click("Save")
  expect warns(tab)
  tab.reload()
  expect warns(tab) and downloaded(tab) == [broken]

  tab.click("Dismiss")
  expect not warns(tab)
  tab.reload()
  wait(2s)
  tab.click("Team")
  expect not warns(tab) and tab.texts(css(".person strong")) == ["Ann"]
}

test "a warning that's dismissed before any change comes back only for new damage" {
  set_time_limit(120s)
  area = each(TabStorageArea.unsent, :local)
  tab = open_damaged(area)
  tab.click("Dismiss")
  tab.reload()
  expect not warns(tab) and tab.stored(area, "dismissed.time-off") == broken
  tab.click("Start with my own team")
  tab.reload()
  expect not warns(tab)
  tab.store(:unsent, "time-off", broken)
  expect warns(tab)
}

test "the download is exact, whatever the text" {
  set_time_limit(120s)
  text = each("", "\u{feff} Zoë\r\n\t🌴\n", `{"plan": {}}`)
  expect downloaded(open_damaged(:unsent, text: text)) == [text]
}

test "a second unreadable text doesn't push out the first" {
  tab = open_with(busy_shop())
  for text in ["first", "second"] {
    tab.store(:unsent, "time-off", text)
    tab.click("Decline")
  }

  tab.reload()
  expect downloaded(tab) == ["first", "second"]
  tab.click("Dismiss")
  expect not warns(tab)
}

test "every tab hears of the damage and of its dismissal, which leaves Undo alone" {
  (first, second) = (open_with(busy_shop()), open_tab("/"))
  expect not warns(first)
  first.store(:unsent, "time-off", broken)
  first.click("Decline")
  expect warns(first) and warns(second)
  second.click("Dismiss")
  first.click("Undo the last change")
  expect not warns(first) and not warns(second) and second.is_visible("4 waiting")
}

test "a tab that missed the damage warns once it saves over it" {
  tab = open_with(busy_shop())
  tab.click("Decline")
  tab.store(:unsent, "time-off", broken, is_heard: false)
  tab.click("Decline")
  expect warns(tab) and downloaded(tab) == [broken]
}

test "dismissing keeps the plan that an open tab still shows" {
  tab = open_with(busy_shop())
  tab.click("Decline")
  tab.store(:unsent, "time-off", broken)
  expect tab.is_visible("3 waiting")
  tab.click(css(".alert button", text: "Dismiss"))
  expect tab.is_visible("3 waiting")
  tab.reload()
  expect tab.is_visible("3 waiting") and not warns(tab)
}

test "dismissing keeps a plan that was saved without this tab hearing of it" {
  tab = open_with(busy_shop())
  tab.click("Decline")
  readable = tab.stored(:unsent, "time-off")
  tab.store(:unsent, "time-off", broken)
  tab.store(:unsent, "time-off", readable, is_heard: false)
  tab.click(css(".alert button", text: "Dismiss"))
  tab.reload()
  expect tab.is_visible("3 waiting")
}

test "the text can be downloaded and dismissed while storage is full" {
  set_time_limit(120s)
  tab = open_damaged(:unsent)
  tab.set_storage_full(true)
  tab.click("Start with my own team")
  tab.reload()
  expect downloaded(tab) == [broken]
  tab.click("Dismiss")
  expect not warns(tab)
}
