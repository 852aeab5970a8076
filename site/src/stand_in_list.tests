import csv
import test_tabs { BrowserTab, css }
import ./fixtures {
  add_booking, ann, bo, cy, dates, di, give_leave, july, scattered, team, whole_year,
}
import ./page_steps { book_under_cover, bookings_listed, days_left, open_with }
import ./person { Profile }
import ./plan { Plan }
import ./rota { Need }

with test_tabs

// Each day that's listed, with what's beside it.
fn suggestions(tab: BrowserTab) -> List<Text> {
  var lines = List<Text>()
  for at, day in tab.texts(css(".stand-ins .when")) {
    lines.push("{day}: {tab.texts(css(".stand-ins li:nth-child({at + 1}) .row > *")).join(", ")}")
  }

  lines
}

// Cy has 8–9 July, and Ann asks for 5–9 July.
fn ann_is_blocked() -> Plan {
  var plan = team()
  give_leave(edit plan, cy, dates(8, 9))
  plan.add_request(ann, dates(5, 9))
  plan
}

test "stand-ins free a request, and one of them is replaced" {
  set_time_limit(120s)
  tab = open_with(ann_is_blocked())
  expect tab.is_enabled("Approve 5–7 Jul only")
  expect suggestions(tab) == ["Thu 8 Jul: Di, Ed, Tess", "Fri 9 Jul: Di, Ed, Tess"]
  tab.click("Book Di for Thu 8 Jul")
  expect tab.is_enabled("Approve 5–8 Jul only")
  expect suggestions(tab) == ["Fri 9 Jul: Ed, Di, Tess"]
  tab.click("Book Ed for Fri 9 Jul")
  expect tab.texts(css(".verdict")) == ["All of it fits."] and suggestions(tab) == []
  expect tab.texts(css(".thinnest p")) == ["Thu 8 Jul", "Whole team: 2 in, 2 needed"]
  tab.press("a")
  tab.reload()
  expect days_left(tab) == ["20", "25", "23", "25", "25", "25"]
  tab.click("Replies")
  tab.click("Copy the reply to Di")
  expect tab.copied()
    == "Hi Di,\n\nThank you for agreeing to work on Thu 8 Jul 2027.\n\nYour balance is still 25 days."

  expect bookings_listed(tab) == ["Thu 8 Jul 2027 | Di | Needed", "Fri 9 Jul 2027 | Ed | Needed"]
  tab.click("Cancel Di's extra day on 8 Jul 2027")
  expect tab.texts(css("dialog p")) == [
    "Whole team cover would be short. The leave that's approved for Ann and Cy that day would stay.",
  ]
  tab.click("Cancel it")
  expect tab.has_text(css("p.alert"), "approved leave leaves you short on Thu 8 Jul.")
  tab.click("Requests")
  expect tab.texts(css(".outcome")) == ["Approved", "Approved"]
  book_under_cover(tab, "Tess", 8)
  expect tab.count(css("p.alert")) == 0
  tab.click("Replies")
  expect tab.texts(css("article h2")) == ["Ann", "Cy", "Tess", "Ed"]
  tab.click("Copy the reply to Tess")
  expect tab.copied() == "Hi Tess,\n\nThank you for agreeing to work on Thu 8 Jul 2027."

  tab.click("Absences")
  expect tab.texts(css(".extra-days tbody tr > *"))
    == ["Tess", "Thu 8 Jul 2027", "Ed", "Fri 9 Jul 2027"]
  tab.click("Copy")
  expect tab.copied() == """
    Ann: 5 Jul 2027 to 9 Jul 2027 (5 days), back Mon 12 Jul
    Cy: 8 Jul 2027 to 9 Jul 2027 (2 days), back Mon 12 Jul

    Extra days:
    Tess: Thu 8 Jul 2027
    Ed: Fri 9 Jul 2027
    """

  tab.click("Download CSV")
  expect csv.rows(tab.downloads()[0].text(), ',')[1..].map(row => row[0]) == ["Ann", "Cy"]
}

test "someone with a pending request may be away, and is shut out once relied on" {
  var plan = team()
  give_leave(edit plan, bo, dates(8, 8))
  plan.add_request(ann, dates(8, 8))
  plan.add_request(di, dates(5, 14))
  tab = open_with(plan)
  expect suggestions(tab) == ["Thu 8 Jul: Tess, Di May be away"]
  tab.click("Book Di for Thu 8 Jul, who may be away")
  expect tab.texts(css(".verdict")) == ["All of it fits."]
  expect tab.texts(css(".shut-out .whose")) == ["Di 5–14 Jul"]
  expect tab.texts(css(".shut-out small")) == ["At most 3 of 6 days"]
  tab.click("Approve in full")
  expect tab.is_enabled("Approve 5–7 Jul only") and suggestions(tab) == ["Thu 8 Jul: Tess"]
}

test "someone who isn't back yet may be away, and is back on their extra day" {
  var plan = team()
  give_leave(edit plan, di, dates(5, 7))
  give_leave(edit plan, cy, dates(8, 8))
  plan.add_request(ann, dates(8, 8))
  tab = open_with(plan)
  tab.click("Absences")
  expect tab.texts(css("tbody tr > *"))[3..5] == ["Mon 12 Jul 2027", "3"]
  tab.click("Queue")
  expect suggestions(tab) == ["Thu 8 Jul: Ed, Tess, Di May be away"]
  tab.click("Book Di for Thu 8 Jul, who may be away")
  tab.click("Absences")
  expect tab.texts(css("tbody tr > *"))[3..5] == ["Thu 8 Jul 2027", "3"]
}

test "stand-ins are found for a shortened request, and the rest is approved" {
  set_time_limit(120s)
  var plan = team()
  give_leave(edit plan, cy, dates(8, 9))
  expect plan.approve(plan.add_request(ann, dates(5, 9)), dates(5, 7), july(5))
  plan.set_minimum(none, 4, 3)
  tab = open_with(plan)
  tab.click("Requests")
  expect not tab.is_visible("Approve the rest of Ann's 5–9 Jul")
  tab.click("Find a stand-in for Ann's 5–9 Jul")
  friday = "Fri 9 Jul: No one person can stand in. Whole team cover would be short."
  expect suggestions(tab) == ["Thu 8 Jul: Di, Ed, Tess", friday]
  tab.click("Book Di for Thu 8 Jul")
  expect suggestions(tab) == [friday]
  tab.click("Close")
  for name in ["Ed", "Tess"] { book_under_cover(tab, name, 9) }

  tab.click("Requests")
  expect not tab.is_visible("Find a stand-in for Ann's 5–9 Jul")
  tab.click("Approve the rest of Ann's 5–9 Jul")
  tab.click("Approve")
  expect days_left(tab)[0] == "20"
}

test "only a shortened request that cover blocks has the button, whose list says when it's done" {
  var plan = ann_is_blocked()
  plan.decline(plan.add_request(ann, dates(8, 8)), july(5))
  expect plan.approve(plan.add_request(bo, dates(7, 8)), dates(7, 7), july(5))
  expect plan.approve(plan.add_request(bo, dates(19, 23)), dates(19, 21), july(5))
  plan.set_profile(bo, Profile { name: "Bo", allowance: 5 })
  tab = open_with(plan)
  tab.click("Requests")
  expect tab.count(css("button", text: "Find a stand-in")) == 1
  tab.click("Find a stand-in for Bo's 7–8 Jul")
  expect tab.is_focused("Close")
  tab.click("Book Ed for Thu 8 Jul")
  expect tab.texts(css("dialog p")) == ["Cover no longer blocks Bo's 7–8 Jul."]
  tab.click("Close")
  expect tab.is_enabled("Approve the rest of Bo's 7–8 Jul")
}

test "a day that needs two people names each cover that would be short" {
  var plan = team()
  plan.add_request(ann, dates(8, 8))
  plan.set_minimum(none, 3, 3)
  plan.set_minimum("Keys", 3, 3)
  expect suggestions(open_with(plan))
    == ["Thu 8 Jul: No one person can stand in. Whole team and Keys cover would be short."]
}

test "a card further down the queue stays, and a double click books one person as one Undo" {
  var plan = ann_is_blocked()
  plan.add_request(bo, dates(8, 9))
  tab = open_with(plan)
  tab.click("Next request")
  tab.double_click("Book Di for Thu 8 Jul")
  expect tab.texts(css(".request h2")) == ["Bo"] and suggestions(tab) == ["Fri 9 Jul: Ed, Di, Tess"]
  expect tab.is_focused(css(".request .days"))
  tab.click("Undo the last change")
  expect tab.texts(css(".request h2")) == ["Bo"] and suggestions(tab).size == 2
}

test "the card's heading counts the days in the list" {
  var plan = team()
  give_leave(edit plan, cy, dates(5, 30))
  plan.add_request(ann, dates(5, 30))
  tab = open_with(plan)
  expect tab.texts(css(".days h3")) == ["Book a stand-in · 8 days"]
  tab.click("Book Di for Thu 8 Jul")
  expect tab.texts(css(".days h3")) == ["Book a stand-in · 7 days"]
}

test "the list stays short on a phone, for a year's request and many people" {
  set_time_limit(120s)
  var plan = team()
  plan.set_minimum(none, 3, 3)
  for n in 1..=20 {
    plan.add_person(Profile { name: "Temp {n}", pattern: [false; 7] })
  }

  plan.add_request(ann, whole_year)
  tab = open_with(plan)
  tab.resize(390, 800)
  expect tab.count(css(".stand-ins li")) == 52
  expect suggestions(tab)[0] == "Thu 8 Jul: Di, Ed, Tess, Temp 1, 19 more"
  tab.click("Show 19 more for Thu 8 Jul")
  expect tab.count(css(".stand-ins li:first-child .stand-in")) == 23
  expect tab.bounding_box(css(".stand-ins")).height < 250.0
  expect not tab.overflows_horizontally(css("html, .stand-ins"))
}

test "a team of fifty with two hundred requests can book for a year's request" {
  set_time_limit(120s)
  var plan = Plan.empty()
  plan.set_needs([Need { skill: none, minimum: [30, 30, 30, 30, 30, 0, 0] }])
  staff = List.filled_by(30, n => plan.add_person(Profile { name: "Person {n}" }))
  temps =
    List.filled_by(20, n => plan.add_person(Profile { name: "Temp {n}", pattern: [false; 7] }))
  plan.add_request(staff[0], whole_year)
  for n in 1..200 {
    plan.add_request(staff[n % 30], scattered(n))
    add_booking(edit plan, temps[n % 20], july(12) + n)
  }

  tab = open_with(plan)
  expect tab.count(css(".stand-ins li")) == 262 - 143
  tab.click("Book Temp 0 for Mon 5 Jul")
  expect tab.count(css(".stand-ins li")) == 262 - 144
}

test "five names are all shown, and six are cut to four" {
  var plan = team()
  for name in ["Uma", "Val"] { plan.add_person(Profile { name, pattern: [false; 7] }) }
  give_leave(edit plan, cy, dates(8, 8))
  plan.add_request(ann, dates(8, 8))
  tab = open_with(plan)
  expect suggestions(tab) == ["Thu 8 Jul: Di, Ed, Tess, Uma, Val"]
  tab.close()

  plan.add_person(Profile { name: "Wes", pattern: [false; 7] })
  expect suggestions(open_with(plan)) == ["Thu 8 Jul: Di, Ed, Tess, Uma, 2 more"]
}
