// Each control that acts on a person, a request or a booking is pressed after another tab has
// changed the plan.
import json
import test_tabs { BrowserTab, css, open_blank_tab }
import ./fixtures { add_booking, ann, cy, dates, give_leave, july, team, tess }
import ./page_steps { as_saved, open_backup, open_with }
import ./person { Profile }
import ./plan { Plan }

with test_tabs

// Ann has a request of each kind, and Tess has a booking that's needed and one that isn't.
fn summer() -> Plan {
  var plan = team()
  for date in [29, 30] { add_booking(edit plan, tess, july(date)) }
  for date in [15, 23, 29] { give_leave(edit plan, cy, dates(date, date)) }
  give_leave(edit plan, ann, dates(29, 29))
  for first in [5, 12] {
    _ = plan.approve(
      plan.add_request(ann, dates(first, first + 4)),
      dates(first, first + 2),
      july(5),
    )
  }

  plan.decline(plan.add_request(ann, dates(26, 27)), july(5))
  plan.add_request(ann, dates(19, 23))
  plan
}

// The same numbers and dates, so that any control would work on the wrong person.
fn strangers() -> Plan {
  var plan = summer()
  for who, member in summer().rota.people {
    plan.set_profile(who, Profile { ..member.profile, name: "Stranger {who}" })
  }

  plan
}

// One with no opener is on the screen itself.
table Control   | screen: Str | opener: Str                              | button: Str {
  edit_person   | "Team"      | "Edit Ann"                               | "Save"
  remove        | "Team"      | "Remove Ann"                             | "Remove"
  add_request   | "Requests"  | "Add request"                            | "Add to the queue"
  amend         | "Requests"  | "Edit Ann's 19–23 Jul"                   | "Save"
  change_dates  | "Requests"  | "Change dates of Ann's 5–9 Jul"          | "Save"
  withdraw      | "Requests"  | "Withdraw Ann's 5–9 Jul"                 | "Withdraw"
  approve_rest  | "Requests"  | "Approve the rest of Ann's 5–9 Jul"      | "Approve"
  find_stand_in | "Requests"  | "Find a stand-in for Ann's 12–16 Jul"    | "Book Tess for Thu 15 Jul"
  book          | "Cover"     | "Who will work"                          | "Book"
  cancel_needed | "Cover"     | "Cancel Tess's extra day on 29 Jul 2027" | "Cancel it"
  cancel        | "Cover"     | ""                                       | "Cancel Tess's extra day on 30 Jul 2027"
  delete        | "Requests"  | ""                                       | "Delete Ann's 26–27 Jul"
  reopen        | "Requests"  | ""                                       | "Reopen Ann's 26–27 Jul"
  approve       | "Queue"     | ""                                       | "Approve 19–22 Jul only"
  decline       | "Queue"     | ""                                       | "Decline"
  stand_in      | "Queue"     | ""                                       | "Book Tess for Fri 23 Jul"
}

fn Control.prepare(self, tab: BrowserTab) {
  tab.click(@screen)
  if self is :book { tab.type(@opener, "Tess") } else if @opener != "" { tab.click(@opener) }
  match self {
    :edit_person => tab.type("Starting balance", "30")
    :add_request => {
      tab.type("Who is asking", "Ann")
      tab.type("First day", "2027-08-02")
    }
    :amend => tab.type("Last day", "2027-07-20")
    :change_dates => tab.type("Last day", "2027-07-06")
    :book => tab.type("Extra day", "2027-08-02")
    else => {}
  }
}

fn Control.press_if_offered(self, tab: BrowserTab) {
  target = if self is :withdraw { css("dialog button", text: @button) } else { "{@button}" }
  if tab.is_visible(target) and tab.is_enabled(target) { tab.click(target) }
}

type Event = other_work | removal | backup | older_version

// What another tab saves. It's in a browser of its own, so that the test says who hears of it.
fn Event.saved_text(self) -> Text? {
  var plan = if self is :older_version { strangers() } else { summer() }
  if self is :removal {
    for who in [ann, tess] { plan.remove_person(who) }
  }

  text = as_saved(plan)
  if self is :removal | :older_version { return text }

  tab = open_blank_tab(browser: "other")
  tab.store(:local, "time-off", text)
  tab.visit("/")
  if self is :backup {
    open_backup(tab, json.encode(strangers()))
  } else {
    for button in ["Team", "Remove Ed", "Remove"] { tab.click(button) }
  }

  tab.stored(:unsent, "time-off")
}

test "a control changes what it showed, or else changes nothing and says so" {
  set_time_limit(5m)

  // A tab that's frozen doesn't hear of the change, and goes on showing the old plan.
  (event, is_heard) = each(
    (Event.other_work, true),
    (Event.removal, true),
    (Event.backup, true),
    (Event.backup, false),
    (Event.older_version, false),
  )
  control = each(Control.all.filter(it => it.opener != "" or not is_heard or event is :other_work))
  saved = event.saved_text()
  tab = open_with(summer())
  control.prepare(tab)
  tab.store(:unsent, "time-off", saved, is_heard: is_heard)
  control.press_if_offered(tab)

  is_gone = event is not :other_work
  expect (tab.stored(:unsent, "time-off") == saved) == is_gone
  expect tab.is_disabled("Undo the last change") == is_gone
  expect ["is gone", "is no longer approved"].any(news => tab.screen().contains(news)) == is_gone
}
