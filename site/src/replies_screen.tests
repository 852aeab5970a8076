import test_tabs { css }
import ./fixtures { ann, book, span }
import ./july_team { call_in, dates, di, team, tess }
import ./visits { busy_shop, open_with }

with test_tabs

test "each reply gives the decision, the reason and the balance" {
  tab = open_with(busy_shop())
  for key in ["a", "a", "d", "d"] { tab.press(key) }
  tab.click("Replies")
  expect tab.texts(css("article p")) == [
    "Hi Ann,",
    "Your leave for 5–9 Jul 2027 is approved. Enjoy it!",
    "In all, that takes 5 days off your balance, and leaves 15.",
    "Hi Bo,",
    "I can't give you all of 8–13 Jul 2027, but 12–13 Jul is approved. We'd be short of Keys cover on Thu 8 Jul.",
    "In all, that takes 2 days off your balance, and leaves 18.",
    "Hi Cy,",
    "I'm sorry, but I can't approve 19–23 Jul 2027. It needs more days than you have left.",
    "Your balance is still 3 days.",
    "Hi Di,",
    "I'm sorry, but I can't approve 7 Jul 2027. We'd be short of people on Wed 7 Jul.",
    "Your balance is still 20 days.",
  ]
}

test "a copied reply covers withdrawn and undecided requests too" {
  var plan = busy_shop()
  id = book(edit plan, ann, span(28, 29))
  plan.withdraw(id)
  tab = open_with(plan)
  tab.click("Replies")
  expect tab.texts(css("article h2")) == ["Ann"]
  tab.click("Copy the reply to Ann")
  expect tab.copied() == """
    Hi Ann,

    I haven't decided about 5–9 Jul 2027 yet.

    The leave from your request for 2–3 Aug 2027 has been withdrawn.

    Your balance is still 20 days.
    """
}

test "there are no replies before any decision" {
  tab = open_with(busy_shop())
  tab.click("Replies")
  expect tab.is_visible("Decide a request, and its reply appears here.")
}

test "a stand-in is thanked for their dates in order, and a temp is given no balance" {
  var plan = team()
  for date in [15, 8] { call_in(edit plan, di, date) }
  plan.add_request(di, dates(19, 20))
  book(edit plan, tess, dates(12, 16))
  tab = open_with(plan)
  tab.click("Replies")
  expect tab.texts(css("article p")) == [
    "Hi Tess,",
    "Your leave for 12–16 Jul 2027 is approved. Enjoy it!",
    "Hi Di,",
    "I haven't decided about 19–20 Jul 2027 yet.",
    "Thank you for agreeing to work on Thu 8 Jul 2027 and Thu 15 Jul 2027.",
    "Your balance is still 25 days.",
  ]
}
