import test_tabs { css }
import ./days { Span }
import ./fixtures {
  add_booking, ann, bo, busy_shop, cy, dates, day_of, di, give_leave, july, team, tess,
}
import ./page_steps { open_with }
import ./plan { Plan }

with test_tabs

test "each reply gives the decision, the reason and the balance" {
  tab = open_with(busy_shop())
  for key in ["a", "a", "d", "d"] { tab.press(key) }
  tab.click("Replies")
  expect tab.texts(css("article p")) == [
    "Hi Ann,",
    "Your leave for 5–9 Jul 2027 is approved. Enjoy it!",
    "In all, that takes 5 days off your balance, and leaves 15.",
    "Hi Bo,",
    "I can't give you all of 8–13 Jul 2027, but 12–13 Jul is approved. We'd be short of Keys cover on Thu 8 Jul.",
    "In all, that takes 2 days off your balance, and leaves 18.",
    "Hi Cy,",
    "I'm sorry, but I can't approve 19–23 Jul 2027. It needs more days than you have left.",
    "Your balance is still 3 days.",
    "Hi Di,",
    "I'm sorry, but I can't approve 7 Jul 2027. We'd be short of people on Wed 7 Jul.",
    "Your balance is still 20 days.",
  ]
}

test "a copied reply covers withdrawn and undecided requests too" {
  var plan = busy_shop()
  id = give_leave(edit plan, ann, dates(2, 3, month: 8))
  plan.withdraw(id)
  tab = open_with(plan)
  tab.click("Replies")
  expect tab.texts(css("article h2")) == ["Ann"]
  tab.click("Copy the reply to Ann")
  expect tab.copied() == """
    Hi Ann,

    I haven't decided about 5–9 Jul 2027 yet.

    The leave from your request for 2–3 Aug 2027 has been withdrawn.

    Your balance is still 20 days.
    """
}

test "there are no replies before any decision" {
  tab = open_with(busy_shop())
  tab.click("Replies")
  expect tab.is_visible("Decide a request, and its reply appears here.")
}

test "a stand-in is thanked for their dates in order, and a temp is given no balance" {
  var plan = team()
  for date in [15, 8] { add_booking(edit plan, di, july(date)) }
  plan.add_request(di, dates(19, 20))
  give_leave(edit plan, tess, dates(12, 16))
  tab = open_with(plan)
  tab.click("Replies")
  expect tab.texts(css("article p")) == [
    "Hi Tess,",
    "Your leave for 12–16 Jul 2027 is approved. Enjoy it!",
    "Hi Di,",
    "I haven't decided about 19–20 Jul 2027 yet.",
    "Thank you for agreeing to work on Thu 8 Jul 2027 and Thu 15 Jul 2027.",
    "Your balance is still 25 days.",
  ]
}

// The paragraphs of every reply.
fn read_replies(plan: Plan) -> List<Text> {
  tab = open_with(plan)
  tab.click("Replies")
  tab.texts(css("article p"))
}

test "a declined request is left out if a second one for its dates is approved" {
  var plan = team()
  plan.decline(plan.add_request(ann, dates(5, 9)), july(5))
  give_leave(edit plan, ann, dates(5, 9))
  tab = open_with(plan)
  tab.click("Replies")
  expect tab.texts(css("article p")) == [
    "Hi Ann,",
    "Your leave for 5–9 Jul 2027 is approved. Enjoy it!",
    "In all, that takes 5 days off your balance, and leaves 20.",
  ]
  tab.click("Requests")
  expect tab.texts(css(".outcome")) == ["Declined", "Approved"]
}

test "a declined request is left out if other leave is changed to cover it" {
  var plan = team()
  id = give_leave(edit plan, ann, dates(5, 9))
  plan.decline(plan.add_request(ann, dates(12, 16)), july(5))
  expect plan.change_dates(id, dates(5, 16))
  expect read_replies(plan) == [
    "Hi Ann,",
    "Your leave for 5–16 Jul 2027 is approved. Enjoy it!",
    "In all, that takes 10 days off your balance, and leaves 15.",
  ]
}

test "a decline makes an exception of the days that are approved, and then gives its reason" {
  var plan = team()
  give_leave(edit plan, cy, dates(22, 23))
  plan.decline(plan.add_request(bo, dates(12, 23)), july(5))
  give_leave(edit plan, bo, dates(12, 16))
  expect read_replies(plan)[..4] == [
    "Hi Bo,",
    "I'm sorry, but I can't approve 12–23 Jul 2027, apart from the days approved here. We'd be short of people on Thu 22 Jul.",
    "Your leave for 12–16 Jul 2027 is approved. Enjoy it!",
    "In all, that takes 5 days off your balance, and leaves 20.",
  ]
}

test "a shortened request reads as approved if the rest has been given through another" {
  var plan = team()
  expect plan.approve(plan.add_request(cy, dates(26, 30)), dates(26, 28), july(5))
  give_leave(edit plan, cy, dates(29, 30))
  plan.add_request(cy, dates(27, 28))
  expect read_replies(plan) == [
    "Hi Cy,",
    "Your leave for 26–28 Jul 2027 is approved. Enjoy it!",
    "Your leave for 29–30 Jul 2027 is approved. Enjoy it!",
    "In all, that takes 5 days off your balance, and leaves 20.",
  ]
}

test "a request stays in the reply for an extra day that the leave doesn't cover" {
  var plan = team()
  give_leave(edit plan, di, dates(5, 7))
  plan.withdraw(give_leave(edit plan, di, dates(5, 9)))
  plan.add_request(di, dates(6, 9))
  expect read_replies(plan).size == 3

  add_booking(edit plan, di, july(8))
  expect replies.drafts(plan)[0].paragraphs[1..4] == [
    "Your leave for 5–7 Jul 2027 is approved. Enjoy it!",
    "The leave from your request for 5–9 Jul 2027 has been withdrawn, apart from the days approved here.",
    "I haven't decided about 6–9 Jul 2027 yet, apart from the days approved here.",
  ]
}

test "a stand-in is thanked for three dates as a list" {
  var plan = team()
  for date in [15, 8, 9] { add_booking(edit plan, di, july(date)) }
  expect read_replies(plan)[1]
    == "Thank you for agreeing to work on Thu 8 Jul 2027, Fri 9 Jul 2027 and Thu 15 Jul 2027."
}

test "leave over New Year has both years on its card, in its reply and in the absence list" {
  var plan = team()
  plan.set_closed(day_of(12, 31), true)
  plan.add_request(ann, Span { first: day_of(12, 27), last: day_of(1, 7, year: 2028) })
  tab = open_with(plan)
  expect tab.texts(css(".asked")) == ["27 Dec 2027 – 7 Jan 2028 · 9 working days"]
  for button in ["Approve in full", "Replies"] { tab.click(button) }
  expect tab.texts(css("article p")) == [
    "Hi Ann,",
    "Your leave for 27 Dec 2027 – 7 Jan 2028 is approved. Enjoy it!",
    "In all, that takes 9 days off your balance, and leaves 16.",
  ]
  for button in ["Absences", "Copy"] { tab.click(button) }
  expect tab.copied() == "Ann: 27 Dec 2027 to 7 Jan 2028 (9 days), back Mon 10 Jan"
}
