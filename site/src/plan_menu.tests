import json
import test_tabs { css, open_tab }
import ./absences
import ./chart
import ./days { Day, Span, latest_day }
import ./fixtures { ann, bo, busy_shop, cy, dates, day_of, give_leave, july }
import ./impact
import ./page_steps { choose_from_menu, drop_backup, open_backup, open_with }
import ./person { Profile }
import ./queue
import ./replies
import ./rota { Headcount, Need }

with test_tabs

test "a team lead goes from an empty plan to an answered request" {
  tab = open_tab("/")
  tab.click("Start with my own team")
  expect tab.is_disabled("Add request")
  tab.click("Add people")
  for name in ["Ann", "Bo"] {
    tab.click("Add person")
    tab.type("Name", name)
    tab.click("Save")
  }

  tab.click("Cover")
  tab.type("Whole team on Friday", "2")
  tab.click("Queue")
  tab.click("Add request")
  tab.type("Who is asking", "Bo")
  tab.type("First day", "2027-07-05")
  tab.type("Last day", "2027-07-09")
  tab.click("Add to the queue")
  tab.click("Close")
  tab.click("Approve 5–8 Jul only")
  expect tab.texts(css(".tally dd")) == ["0", "1", "0"]
}

test "a real plan is replaced only after a yes, and its backup restores it" {
  tab = open_with(busy_shop())
  tab.click("Approve in full")
  choose_from_menu(tab, "Download a backup")
  choose_from_menu(tab, "Load the example")
  tab.click("Cancel")
  expect tab.is_visible("3 waiting")
  choose_from_menu(tab, "Start an empty plan")
  tab.click("Replace")
  expect not tab.is_visible("3 waiting")

  open_backup(tab, tab.downloads()[0].text())
  expect tab.texts(css(".entry .badge")) == ["Part fits", "No room", "Part fits"]
}

test "an example that's been kept is replaced only after a yes" {
  tab = open_tab("/")
  tab.click("Decline")
  tab.click("Keep this one")
  choose_from_menu(tab, "Load the example")
  expect tab.is_visible("Replace this plan?")
  tab.click("Replace")
  expect tab.is_visible("24 waiting") and tab.is_visible("Keep this one")
}

test "a person who was added to the example isn't thrown away without a question" {
  tab = open_tab("/")
  tab.click("Team")
  tab.click("Add person")
  tab.type("Name", "Zoe")
  tab.click("Save")
  tab.click("Start with my own team")
  expect tab.is_visible("Replace this plan?")
}

type Work = nothing | decision | minimum

test "the example is replaced without a question just if it holds no work" {
  set_time_limit(120s)
  work = each(Work.nothing, :decision, :minimum)
  tab = open_tab("/")
  match work {
    :nothing => {}
    :decision => tab.click("Approve in full")
    :minimum => {
      tab.click("Cover")
      tab.type("Vet on Monday", "1")
      tab.press("enter")
    }
  }

  tab.reload()
  item = each("Start with my own team", "Start an empty plan", "Load the example")
  if item == "Start with my own team" { tab.click(item) } else { choose_from_menu(tab, item) }
  expect tab.is_visible("Replace this plan?") == (work is not :nothing)
}

test "a backup opens at the front of its queue" {
  tab = open_with(busy_shop())
  for key in ["k", "d"] { tab.press(key) }
  open_backup(tab, json.encode(busy_shop()))
  expect tab.texts(css(".pager small")) == ["1 of 4"]
}

type Source = backup | example | by_hand

test "wherever a new plan comes from, its card is the one that a fresh visit shows" {
  set_time_limit(120s)
  source = each(Source.backup, :example, :by_hand)
  tab = if source is :example { open_tab("/") } else { open_with(busy_shop()) }
  tab.press("j")
  tab.click(css(".day:last-child"))
  match source {
    :backup => open_backup(tab, json.encode(busy_shop()))
    :example => choose_from_menu(tab, "Load the example")
    :by_hand => {
      choose_from_menu(tab, "Start an empty plan")
      for button in ["Replace", "Team", "Add person"] { tab.click(button) }
      tab.type("Name", "Zoe")
      for button in ["Save", "Queue", "Add request"] { tab.click(button) }

      // The last of these has the number of the request that was open.
      for day in 1..=7 {
        tab.type("Who is asking", "Zoe")
        tab.type("First day", "2027-07-0{day}")
        tab.click("Add to the queue")
      }

      tab.click("Close")
    }
  }

  card = tab.texts(css(".request"))
  tab.reload()
  expect tab.texts(css(".request")) == card
}

test "some other JSON file doesn't replace the plan" {
  tab = open_with(busy_shop())
  open_backup(tab, `{"name": "something else"}`)
  expect tab.is_visible("That file isn't a backup from this page.")
  tab.click("Cancel")
  expect tab.is_visible("4 waiting")
}

test "a backup isn't opened if it has leave that's later than the forms allow" {
  tab = open_with(busy_shop())
  choose_from_menu(tab, "Open a backup")

  // Someone who's away on December 31, 9999 has no day to be back on.
  for day in [2_932_896, latest_day] {
    var plan = busy_shop()
    give_leave(edit plan, ann, Span { first: day, last: day })
    drop_backup(tab, json.encode(plan))
    expect tab.is_visible("That file isn't a backup from this page.") == (day > latest_day)
  }

  tab.click("Absences")
  expect tab.texts(css("tbody tr > *"))[2..4] == ["Tue 31 Dec 2999", "Wed 1 Jan 3000"]
}

test "a backup keeps extra days, and isn't opened if one is outside the forms' years" {
  var plan = busy_shop()
  expect plan.book_extra_day(ann, july(10))
  tab = open_with(plan)
  choose_from_menu(tab, "Download a backup")
  backup = tab.downloads()[0].text()
  expect read_backup(backup) == plan
  expect read_backup(backup.replace("[{july(10)}]", "[{july(10) - 7 * 2000}]")) is none
}

// It has something in every field.
fn full_backup() -> Text {
  var plan = busy_shop()
  plan.set_profile(ann, Profile { name: "Ann", skills: ["Keys"], last_refused: day_of(3, 28) })
  plan.set_closed(july(6), true)
  give_leave(edit plan, ann, dates(12, 13))
  refused = plan.add_request(bo, dates(12, 12))
  plan.decline(refused, day_of(6, 5))
  deleted = plan.add_request(cy, dates(12, 12))
  plan.decline(deleted, day_of(6, 5))
  plan.delete_request(deleted)
  _ = plan.book_extra_day(cy, july(10))
  json.encode(plan)
}

test "a backup isn't opened if its counts would overflow, or it has two minimums for one cover" {
  (was, edited) = each(
    (`"next_number":16`, `"next_number":9223372036854775807`),
    (`"turn":13`, `"turn":-9223372036854775808`),
    (`"refusal_turn":15`, `"refusal_turn":-9223372036854775808`),
    (`"skill":"Keys"`, `"skill":null`),
  )
  tab = open_with(busy_shop())
  open_backup(tab, full_backup().replace(was, edited))
  expect tab.is_visible("That file isn't a backup from this page.")
}

// A copy of the text for each number in it, with that one replaced.
fn with_each_number(text: Str, number: Int) -> List<Text> {
  digits = ascii_set("0123456789")
  var copies = List<Text>()
  for at in 1..text.size {
    if digits.has(text[at]) and not digits.has(text[at - 1]) {
      copies.push("{text[..at]}{number}{text[text.bytes.skip(at, digits)..]}")
    }
  }

  copies
}

test "whatever number is changed, a backup that opens can be worked through" {
  // These include both ends of the calendar.
  number = each(Int.min_value(), -719_162, -1, 0, latest_day, 2_932_896, Int.max_value())
  text = full_backup()
  expect read_backup(text) is not none
  with_leave_moved = text.replace("{july(12)}", "{number}").replace("{july(13)}", "{number}")
  for edited in with_each_number(text, number) + [with_leave_moved, text] {
    var plan = read_backup(edited) else continue
    expect absences.list(plan.rota).all(absence => absence.last < absence.back)

    // The wall chart has room to go back a page.
    expect chart.bars(plan).all(bar => Day.of(bar.span.first - 28) is not none)
    plan.add_person(Profile { name: "Zoe" })
    for place in queue.queue(plan) {
      expect impact.shut_out_count(plan, place.id) < plan.requests.size
      plan.decline(place.id, july(5))
    }

    expect queue.queue(plan).is_empty() and replies.drafts(plan).size == 4
  }
}

test "a backup that opens enforces the minimums that Cover shows" (drawn: List<(Bool, Headcount)>) {
  var plan = busy_shop()
  plan.set_needs(drawn.map(((is_keys, count)) => Need {
    skill: if is_keys { "Keys" } else { none },
    minimum: [count; 7],
  }))

  if read_backup(json.encode(plan)) is some(opened) {
    expect opened.rota.needs.all(need => opened.rota.need_for(need.skill) == need)
  } else {
    expect drawn.size > 1
  }
}
