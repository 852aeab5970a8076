import test_tabs { css, open_tab, wait }
import ./example
import ./fixtures {
  add_booking, ann, busy_shop, dates, day_of, give_leave, july, scattered, team, tess,
}
import ./page_steps { open_with }
import ./person { Profile }
import ./plan { Plan }
import ./rota { Need }

with test_tabs

test "the whole example can be worked through, and no day ends up short" {
  set_time_limit(120s)
  tab = open_tab("/")
  for _ in 0..24 {
    tab.press(if tab.count(css(".verdict.nothing")) == 1 { "d" } else { "a" })
  }

  expect tab.is_visible("Every request has an answer")
  tab.click("Absences")
  expect tab.count(css(".spare.tight")) > 0
  expect tab.texts(css(".spare")).all(spare => not spare.starts_with("-"))
}

test "every screen fits a phone" {
  set_time_limit(120s)
  tab = open_tab("/")
  tab.resize(390, 800)
  for screen in Screen.all {
    tab.click(screen.title)
    expect not tab.overflows_horizontally(css("html"))
  }
}

test "no table cuts off a heading, or what's in a cell" {
  set_time_limit(120s)
  var plan = example.practice(day_of(4, 6))
  who = plan.add_person(Profile { name: "Maria del Carmen Fernandez Gutierrez" })
  give_leave(edit plan, who, dates(13, 17, month: 9))
  expect plan.book_extra_day(who, july(10))
  tab = open_with(plan)
  width = each(390, 800, 1024, 1280)
  tab.resize(width, 1400)
  for screen in ["Requests", "Team", "Cover", "Absences"] {
    tab.click(screen)
    expect not tab.overflows_horizontally(css("tbody tr > *"))

    // On a phone the rows are cards, with no line of headings.
    if width > 390 {
      expect not tab.overflows_horizontally(css("thead th :not(.sr-only)"))
    }
  }
}

test "random use never breaks the page" {
  set_time_limit(120s)
  open_with(busy_shop()).run_random_steps(150)
}

test "a team of fifty with two hundred requests can be judged" {
  set_time_limit(120s)
  var plan = Plan.empty()
  plan.set_needs(
    [Need { skill: none, minimum: [38, 38, 38, 38, 38, 0, 0] }]
      + List.filled_by(5, skill => Need { skill: "Skill {skill}", minimum: [7, 7, 7, 7, 7, 0, 0] })
  )
  people = List.filled_by(50, n => plan.add_person(Profile {
    name: "Person {n}",
    skills: ["Skill {n % 5}"],
  }))

  for n in 0..200 {
    asked = scattered(n)
    id = plan.add_request(people[n % 50], asked)
    if n < 50 and not plan.approve(id, asked, july(5)) { plan.decline(id, july(5)) }
  }

  tab = open_with(plan)
  for key in ["j", "j", "d", "j", "j", "d", "j", "j", "d", "j"] { tab.press(key) }
  expect tab.is_visible("147 waiting")
  tab.click("Team")
  tab.scroll_by(css("html"), 0.0, 5000.0)
  wait(1s)
  expect tab.is_visible("Person 49")
}

test "a click beside a form keeps what's been typed, and Escape closes it" {
  (screen, button, field) =
    each(("Team", "Add person", "Name"), ("Queue", "Add request", "Note (optional)"))
  tab = open_with(busy_shop())
  tab.click(screen)
  tab.click(button)
  tab.type(field, "Ed")
  tab.point_at(css("dialog"), -50.0, 10.0)
  tab.pointer_down()
  tab.pointer_up()
  expect tab.count(css("dialog")) == 1 and tab.value(field) == "Ed"
  tab.press("escape")
  expect tab.count(css("dialog")) == 0
}

test "a double click removes just one request, extra day or closed day" {
  set_time_limit(120s)
  (screen, button, buttons) = each(
    ("Requests", "Delete Ann's 5 Jul", "[aria-label^=Delete]"),
    ("Cover", "Cancel Tess's extra day on 8 Jul 2027", "[aria-label^=Cancel]"),
    ("Cover", "Remove 19 Jul 2027", "[aria-label^=Remove]"),
  )
  var plan = team()
  for week in [0, 7] {
    plan.add_request(ann, dates(5 + week, 5 + week))
    add_booking(edit plan, tess, july(8 + week))
    plan.set_closed(july(19 + week), true)
  }

  tab = open_with(plan)
  tab.resize(1280, 1400)
  tab.click(screen)
  tab.double_click(button)
  expect tab.count(css(buttons)) == 1
}
