// Whichever way leave is approved, the team lead first hears of everyone who would lose by it.
import test_tabs { css }
import ./fixtures { ann, bo, cy, dates, di, give_leave, july, shop }
import ./model { Offset, between, most_days }
import ./page_steps { open_with }

with test_tabs

type Way = on_the_card | as_the_rest

test "an approval names just those who lose days" (way: Way, wishes: [(Offset, Offset); 3]) {
  set_time_limit(5m)

  // Ann has Monday already, and is about to get the whole week.
  var plan = shop()
  id = plan.add_request(ann, dates(5, 9))
  match way {
    :on_the_card => give_leave(edit plan, ann, dates(5, 5))
    :as_the_rest => expect plan.approve(id, dates(5, 5), july(5))
  }

  for at, who in [bo, cy, di] {
    (from, to) = wishes[at]
    plan.add_request(who, between(from, to))
  }

  tab = open_with(plan)
  if way is :as_the_rest {
    tab.click("Requests")
    tab.click("Approve the rest of Ann's 5–9 Jul")
  }

  warning = tab.texts(css(".setback, dialog p")).join(" ")
  var after = copy plan
  expect after.approve(id, dates(5, 9), july(5))
  for rival in plan.requests.values().filter(request => request.who != ann) {
    loses = most_days(after, rival.who, rival.asked) < most_days(plan, rival.who, rival.asked)
    expect warning.contains(plan.asker(rival).profile.name) == loses
  }
}
