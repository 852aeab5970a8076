import test_tabs { BrowserTab, css, open_tab }
import ./fixtures { add_booking, ann, bo, cy, dates, di, give_leave, july, scattered, team, today }
import ./page_steps { bookings_listed, open_with, standing, withdraw_leave }
import ./person { Profile }
import ./plan { Plan }
import ./rota { Need }

with test_tabs

// Ann has 5–9 July approved.
fn seaside() -> Plan {
  var plan = team()
  id = plan.add_request(ann, dates(5, 9), note: "Seaside")
  if not plan.approve(id, dates(5, 9), july(5)) { panic("that leave doesn't fit") }
  plan
}

fn open_form(tab: BrowserTab, leave: Str = "Ann's 5–9 Jul") {
  tab.click("Requests")
  tab.click("Change dates of {leave}")
}

// The days are dates in July.
fn enter(tab: BrowserTab, first: Int, last: Int?) {
  tab.type("First day", "{words.date_of(july(first))}")
  tab.type("Last day", last.map(date => "{words.date_of(july(date))}") else "")
}

fn preview(tab: BrowserTab) -> List<Text> { tab.texts(css(".preview p")) }

fn is_open(tab: BrowserTab) -> Bool { tab.count(css("dialog")) == 1 }

// Each request's dates and outcome.
fn requests(tab: BrowserTab) -> List<Text> {
  tab.click("Requests")
  tab.texts(css("tbody tr > *")).chunks(6).map(row => "{row[0]} | {row[1]} | {row[3]}")
}

test "the request, the balance, the absence and the reply follow the new dates" {
  set_time_limit(120s)
  tab = open_with(seaside())
  open_form(tab)
  expect tab.texts(css(".approved")) == ["Ann has 5–9 Jul 2027 approved."]
  enter(tab, 12, 16)
  tab.click("Save")
  expect not is_open(tab) and tab.is_visible("Changed Ann's leave to 12–16 Jul.")
  tab.reload()
  expect requests(tab) == ["Ann | 12–16 Jul 2027 | Approved"] and tab.is_visible("Seaside")
  expect standing(tab, "Ann") == "20, Never"
  tab.click("Absences")
  expect tab.texts(css("tbody tr > *"))
    == ["Ann", "Mon 12 Jul 2027", "Fri 16 Jul 2027", "Mon 19 Jul 2027", "5"]
  tab.click("Replies")
  tab.click("Copy the reply to Ann")
  expect tab.copied() == """
    Hi Ann,

    Your leave for 12–16 Jul 2027 is approved. Enjoy it!

    In all, that takes 5 days off your balance, and leaves 20.
    """
}

test "a change of dates is one Undo, and a cut to one day is no refusal" {
  set_time_limit(120s)
  tab = open_with(seaside())
  open_form(tab)
  enter(tab, 7, 14)
  expect preview(tab) == ["Balance: 20 → 19", "That would shut out nobody."]
  tab.click("Save")
  expect standing(tab, "Ann") == "19, Never"
  tab.click("Undo the last change")
  expect standing(tab, "Ann") == "20, Never" and requests(tab) == ["Ann | 5–9 Jul 2027 | Approved"]

  open_form(tab)
  enter(tab, 7, none)
  tab.click("Save")
  expect standing(tab, "Ann") == "24, Never" and requests(tab) == ["Ann | 7 Jul 2027 | Approved"]
}

test "the old days pay for the new ones, and no more" {
  var plan = seaside()
  plan.set_profile(ann, Profile { name: "Ann", skills: ["Keys"], allowance: 5 })
  tab = open_with(plan)
  open_form(tab)
  enter(tab, 19, 26)
  tab.click("Save")
  expect preview(tab)
    == ["Balance: 0 → -1", "These dates don't fit. There's no leave left in the balance."]
  enter(tab, 19, 23)
  expect preview(tab)[0] == "Balance: 0 → 0"
  tab.click("Save")
  expect requests(tab) == ["Ann | 19–23 Jul 2027 | Approved"]
}

test "a shortened request stays so until its dates change, and keeps its refusal" {
  set_time_limit(120s)
  var plan = team()
  give_leave(edit plan, cy, dates(8, 9))
  expect plan.approve(plan.add_request(ann, dates(5, 9)), dates(5, 6), today)
  tab = open_with(plan)
  open_form(tab)
  expect (tab.value("First day"), tab.value("Last day")) == ("2027-07-05", "2027-07-06")
  expect preview(tab) == ["Balance: 23 → 23", "Saving these dates changes nothing."]
  tab.click("Save")
  expect not is_open(tab) and tab.is_disabled("Undo the last change")
  expect requests(tab)[0] == "Ann | 5–9 Jul 2027 | Shortened to 5–6 Jul"
  expect tab.count(css("button", text: "Find a stand-in")) == 1

  open_form(tab)
  enter(tab, 12, 16)
  tab.click("Save")
  expect requests(tab)[1] == "Ann | 12–16 Jul 2027 | Approved"
  expect tab.count(css("button", text: "Find a stand-in")) == 0
  expect standing(tab, "Ann") == "20, 1 Mar 2027"
}

test "the form names the request that it would shut out, which goes on waiting" {
  var plan = seaside()
  plan.add_request(bo, dates(15, 16))
  tab = open_with(plan)
  expect tab.texts(css(".outlook .badge")) == ["Fits"]
  open_form(tab)
  enter(tab, 12, 16)
  expect preview(tab) == ["Balance: 20 → 20", "That would shut out Bo's 15–16 Jul."]
  tab.click("Save")
  expect requests(tab) == ["Ann | 12–16 Jul 2027 | Approved", "Bo | 15–16 Jul 2027 | Waiting"]
  tab.click("Queue")
  expect tab.texts(css(".outlook .badge")) == ["No room"]
}

test "the form names a request that would lose more, and a declined one that comes back" {
  var plan = seaside()
  plan.add_request(bo, dates(9, 15))
  plan.decline(plan.add_request(cy, dates(8, 8)), july(5))
  tab = open_with(plan)
  open_form(tab)
  enter(tab, 9, 15)
  expect preview(tab)[1..] == [
    "Already cut short, and would lose more: Bo's 9–15 Jul.",
    "That brings Cy's 8 Jul back to the queue.",
  ]
  tab.click("Save")
  expect tab.is_visible("Changed Ann's leave to 9–15 Jul. 1 request came back to the queue.")
  expect requests(tab)[0] == "Cy | 8 Jul 2027 | Waiting"
  tab.click("Undo the last change")
  expect requests(tab)[..2] == ["Ann | 5–9 Jul 2027 | Approved", "Cy | 8 Jul 2027 | Declined"]
}

test "the form says which extra days a change cancels" {
  var plan = team()
  give_leave(edit plan, di, dates(5, 7))
  for date in [8, 15] { add_booking(edit plan, di, july(date)) }
  tab = open_with(plan)
  open_form(tab, leave: "Di's 5–7 Jul")
  enter(tab, 12, 16)
  expect preview(tab) == [
    "Balance: 22 → 22",
    "That would shut out nobody.",
    "Saving cancels Di's extra day on Thu 15 Jul.",
  ]
  tab.click("Save")
  expect bookings_listed(tab) == ["Thu 8 Jul 2027 | Di | Not needed"]
}

test "backward dates aren't saved, nor is leave that another tab has withdrawn" {
  set_time_limit(120s)
  (tab, other) = (open_with(seaside()), open_tab("/"))
  open_form(tab)
  enter(tab, 16, 12)
  tab.click("Save")
  expect preview(tab) == ["The last day is before the first."]

  enter(tab, 12, 16)
  withdraw_leave(other, "Ann's 5–9 Jul")
  tab.click("Save")
  expect tab.is_visible("This leave is no longer approved, so its dates can't be changed.")
  other.click("Delete Ann's 5–9 Jul")
  expect tab.is_visible("This leave is no longer approved, so its dates can't be changed.")
  other.click("Undo the last change")
  tab.click("Cancel")
  expect requests(tab) == ["Ann | 5–9 Jul 2027 | Withdrawn"] and standing(tab, "Ann") == "25, Never"
  tab.click("Requests")
  expect tab.count(css("button", text: "Change dates")) == 0
}

test "dates that another tab has just given away aren't given twice" {
  var plan = seaside()
  plan.add_request(bo, dates(15, 15))
  (tab, other) = (open_with(plan), open_tab("/"))
  open_form(tab)
  enter(tab, 12, 16)
  other.click("Approve in full")
  tab.click("Save")
  expect preview(tab)[1]
    == "These dates don't fit. Whole team cover would fall short on Thu 15 Jul."
  tab.click("Cancel")
  expect requests(tab)[0] == "Ann | 5–9 Jul 2027 | Approved"
}

test "saving the dates that the form opened with keeps another tab's change" {
  (tab, other) = (open_with(seaside()), open_tab("/"))
  for each_tab in [tab, other] { open_form(each_tab) }
  enter(other, 12, 14)
  other.click("Save")
  expect preview(tab) == ["Balance: 22 → 22", "Saving these dates changes nothing."]
  tab.click("Save")
  expect requests(tab) == ["Ann | 12–14 Jul 2027 | Approved"]
}

test "a mistyped year, or no first day, isn't saved" {
  (first, last) =
    each(("0027-07-12", ""), ("9999-12-31", ""), ("2026-07-05", "2027-07-09"), ("", ""))
  tab = open_with(seaside())
  open_form(tab)
  tab.type("First day", first)
  tab.type("Last day", last)
  tab.click("Save")
  tab.click("Cancel")
  expect requests(tab) == ["Ann | 5–9 Jul 2027 | Approved"]
}

test "a shortened request's three buttons, and the form, fit a phone" {
  set_time_limit(120s)
  var plan = team()
  give_leave(edit plan, cy, dates(8, 9))
  expect plan.approve(plan.add_request(ann, dates(5, 9)), dates(5, 7), july(5))
  tab = open_with(plan)
  tab.resize(390, 800)
  open_form(tab)
  expect tab.count(css(".row-buttons button")) == 5
  expect not tab.overflows_horizontally(css("html, tbody tr > *, .row-buttons, dialog"))
}

test "leave can be changed in a team of fifty with two hundred requests" {
  set_time_limit(120s)
  var plan = Plan.empty()
  plan.set_needs([Need { skill: none, minimum: [35, 35, 35, 35, 35, 0, 0] }])
  people = List.filled_by(50, n => plan.add_person(Profile { name: "Person {n}", allowance: 300 }))
  give_leave(edit plan, people[0], dates(1, 2))
  for n in 1..200 {
    asked = scattered(n)
    id = plan.add_request(people[n % 50], asked)
    if n < 50 and not plan.approve(id, asked, july(5)) { plan.decline(id, july(5)) }
  }

  tab = open_with(plan)
  open_form(tab, leave: "Person 0's 1–2 Jul")
  tab.type("First day", "2027-07-05")
  tab.type("Last day", "2028-07-04")
  expect preview(tab)[0] == "Balance: 298 → 38"
  tab.click("Save")
  expect tab.is_visible("Changed Person 0's leave to 5 Jul 2027 – 4 Jul 2028.")
}
