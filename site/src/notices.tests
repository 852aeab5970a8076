// The warnings of a short day and of an overdrawn balance.
import test_tabs { BrowserTab, css, open_blank_tab, wait }
import ./days { Span }
import ./fixtures { ann, bo, busy_shop, dates, di, give_leave, team, today }
import ./page_steps { as_saved, open_with, withdraw_leave }

with test_tabs

// The days that the warning names, or none if there's no warning.
fn short_on(tab: BrowserTab) -> Text? {
  warning = copy try tab.texts(css("p.alert.danger")).first()
  (try warning.cut_text("leaves you short on ").1).cut('.').0
}

test "last summer's leave doesn't hide a day that's really short" {
  set_time_limit(120s)
  var plan = team()
  for asked in [dates(6, 17, year: 2026), dates(8, 8)] { give_leave(edit plan, ann, asked) }
  tab = open_with(plan)
  for button in ["Team", "Remove Bo", "Remove"] { tab.click(button) }
  expect short_on(tab) == "Thu 8 Jul"
  withdraw_leave(tab, "Ann's 8 Jul")
  expect short_on(tab) is none
}

test "the warning names today, and not last week" {
  var plan = team()
  give_leave(edit plan, ann, Span { first: today - 7, last: today })
  tab = open_with(plan)
  tab.click("Cover")
  tab.type("Whole team on Monday", "5")
  tab.press("enter")
  expect short_on(tab) == "Mon 1 Mar"
}

test "on each day that the page stays open, the warning has just the short days that are left" {
  set_time_limit(5m)

  // The test's clock starts at 09:00 in UTC, which is 23:00 in the first zone, and 22:00 of the day
  // before in the second.
  (zone, start) = each(("Pacific/Kiritimati", today), ("Pacific/Pago_Pago", today - 1))
  var plan = team()
  give_leave(edit plan, ann, Span { first: today - 7, last: today + 4 })
  for who in [bo, di] { plan.remove_person(who) }
  tab = open_blank_tab()
  tab.set_time_zone(zone)
  tab.store(:local, "time-off", as_saved(plan))
  tab.visit("/")

  for date in start..=today + 5 {
    left = List.filled_by(5, n => today + n).filter(short => short >= date)
    names = left.map(short => words.with_weekday(short))
    expect short_on(tab) == match names {
      [] => none
      [only] => "{only}"
      [_, _, _, _, _] => "{names[..4].join(", ")} and 1 more"
      [_, _] => "{names[0]} and {names[1]}"
      else => "{names[..names.size - 1].join(", ")}, and {names[names.size - 1]}"
    }

    // From then on, it's read a little after each midnight.
    wait(if date == start { 2h + 2m } else { 24h })
  }
}

test "leave that a later change makes unaffordable is kept, and pointed out" {
  tab = open_with(busy_shop())
  tab.click("Approve in full")
  tab.click("Cover")
  expect tab.count(css("p.alert")) == 0
  tab.type("Keys on Tuesday", "2")
  tab.click("Team")
  tab.click("Edit Ann")
  tab.type("Starting balance", "4")
  tab.click("Save")
  expect tab.has_text(css(".alert.danger"), "short on Tue 6 Jul.")
  expect tab.is_visible("Approved leave is now more than the balance for Ann.")
}
