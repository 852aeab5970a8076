import test_tabs { css, open_tab }
import ./visits { busy_shop, open_with }

with test_tabs

test "the whole example can be worked through, and no day ends up short" {
  set_time_limit(120s)
  tab = open_tab("/")
  for _ in 0..24 {
    tab.press(if tab.count(css(".verdict.nothing")) == 1 { "d" } else { "a" })
  }

  expect tab.is_visible("Every request has an answer")
  tab.click("Absences")
  expect tab.count(css(".spare.tight")) > 0
  expect tab.texts(css(".spare")).all(spare => not spare.starts_with("-"))
}

test "every screen fits a phone" {
  set_time_limit(120s)
  tab = open_tab("/")
  tab.resize(390, 800)
  for screen in Screen.all {
    tab.click(screen.title)
    expect not tab.overflows_horizontally(css("html"))
  }
}

test "random use never breaks the page" {
  set_time_limit(120s)
  open_with(busy_shop()).run_random_steps(150)
}
