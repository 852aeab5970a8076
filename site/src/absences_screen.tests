import csv
import test_tabs { css }
import ./fixtures { add_booking, ann, busy_shop, dates, di, give_leave, july, team, tess }
import ./page_steps { open_with }
import ./person { Profile }
import ./plan { Plan }

with test_tabs

const no_leave = "No leave has been approved yet."

// Ann's first three approvals overlap, or have only a weekend between them.
fn with_leave() -> Plan {
  var plan = busy_shop()
  for asked in [dates(7, 8), dates(8, 9), dates(12, 12), dates(16, 18)] {
    give_leave(edit plan, ann, asked)
  }

  give_leave(edit plan, di, dates(12, 18))
  plan
}

test "approvals that run together are listed as one absence, with each day counted once" {
  tab = open_with(with_leave())
  tab.click("Absences")
  expect tab.texts(css("tbody tr > *")).chunks(5).map(row => row.join(" | ")) == [
    "Ann | Wed 7 Jul 2027 | Mon 12 Jul 2027 | Tue 13 Jul 2027 | 4",
    "Di | Tue 13 Jul 2027 | Thu 15 Jul 2027 | Tue 20 Jul 2027 | 3",
    "Ann | Fri 16 Jul 2027 | Fri 16 Jul 2027 | Mon 19 Jul 2027 | 1",
  ]
  expect tab.texts(css(".total"))
    == ["8 working days of approved leave. It isn't final, with 4 requests still waiting."]
  expect tab.count(css(".leave")) == 5
}

test "the list can be copied and downloaded" {
  tab = open_with(with_leave())
  tab.click("Absences")
  tab.click("Copy")
  expect tab.copied() == """
    Ann: 7 Jul 2027 to 12 Jul 2027 (4 days), back Tue 13 Jul
    Di: 13 Jul 2027 to 15 Jul 2027 (3 days), back Tue 20 Jul
    Ann: 16 Jul 2027 (1 day), back Mon 19 Jul
    """

  tab.click("Download CSV")
  expect csv.rows(tab.downloads()[0].text(), ',')[1]
    == ["Ann", "2027-07-07", "2027-07-12", "2027-07-13", "4"]
}

test "a printout has every line of a long list" {
  var plan = Plan.empty()
  for n in 0..40 {
    who = plan.add_person(Profile { name: "Person {n}" })
    for week in 0..3 {
      give_leave(edit plan, who, dates(5 + 7 * week, 6 + 7 * week))
    }
  }

  tab = open_with(plan)
  tab.click("Absences")
  tab.set_printing(true)
  expect tab.texts(css("tbody tr > :first-child")) == List.filled_by(120, n => "Person {n % 40}")
}

// Each person has four weeks off, with a week at work between them, and a temp has the extra days.
fn long_lists(people: Int, extra_days: Int) -> Plan {
  var plan = Plan.empty()
  for n in 0..people {
    who = plan.add_person(Profile { name: "Person {n}", allowance: 25 })
    for week in [dates(5, 9), dates(19, 23), dates(2, 6, month: 8), dates(16, 20, month: 8)] {
      give_leave(edit plan, who, week)
    }
  }

  temp = plan.add_person(Profile { name: "Tess", pattern: [false; 7] })
  for n in 0..extra_days { add_booking(edit plan, temp, july(1) + n) }
  plan
}

test "the Print button prints a hundred absences and a hundred extra days" {
  set_time_limit(120s)
  tab = open_with(long_lists(25, 100))
  for button in ["Absences", "Print"] { tab.click(button) }
  expect tab.texts(css("tbody tr > :first-child"))
    == List.filled_by(200, n => if n < 100 { "Person {n % 25}" } else { "Tess" })
  expect not tab.screen().contains("[… +")
}

// Nothing is drawn between the press of Print and the printing, so each line has to be there first.
test "the page holds just the lines of both lists, however long, wherever it's scrolled" {
  set_time_limit(5m)
  (people, extra_days) = each((1, 1), (21, 0), (0, 300), (50, 200))
  tab = open_with(long_lists(people, extra_days))
  tab.click("Absences")
  names = List.filled_by(4 * people, n => "Person {n % people}") + List.filled(extra_days, "Tess")
  for (width, scroll) in [(1280, 0.0), (1280, 4000.0), (390, 0.0)] {
    tab.resize(width, 800)
    tab.scroll_by(css("html"), 0.0, scroll)
    for is_printing in [false, true, false] {
      tab.set_printing(is_printing)
      expect tab.texts(css("tbody tr > :first-child")).filter(name => name != no_leave) == names
    }
  }
}

test "the lines lie under their headings, and are printed in the order that was chosen" {
  tab = open_with(long_lists(2, 0))
  tab.click("Absences")
  tab.click(css("th button", text: "Person"))
  expect tab.bounding_box(css("tbody tr:first-child > :last-child")).x
    == tab.bounding_box(css("thead th:last-child")).x
  tab.click("Print")
  expect tab.texts(css("tbody tr > :first-child")) == List.filled_by(8, n => "Person {n / 4}")
}

test "the list is empty until something is approved" {
  tab = open_with(busy_shop())
  tab.click("Absences")
  expect tab.is_visible(no_leave)
}

test "extra days can be copied and printed, every one, even if nobody's away" {
  var plan = team()
  for n in reverse 0..120 { add_booking(edit plan, tess, july(1) + n) }
  tab = open_with(plan)
  tab.click("Absences")
  expect tab.is_enabled("Print") and not tab.is_visible("Download CSV")
  tab.click("Copy")
  expect (tab.copied() else "").starts_with(
    "Extra days:\nTess: Thu 1 Jul 2027\nTess: Fri 2 Jul 2027\n"
  )
  tab.set_printing(true)
  printed = tab.texts(css(".extra-days tbody tr > :nth-child(2)"))
  expect printed.size == 120 and printed[119] == "Thu 28 Oct 2027"
}
