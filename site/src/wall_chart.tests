import test_tabs { css }
import ./fixtures { add_booking, ann, bo, busy_shop, dates, di, give_leave, july, team, tess }
import ./page_steps { open_with }

with test_tabs

test "the chart shows the cover that an approval would leave" {
  tab = open_with(busy_shop())
  expect tab.texts(css(".chart h2")) == ["5 Jul – 1 Aug 2027"]
  spare = tab.texts(css(".spare"))
  expect spare[..10].join(" ") == "0 1 0 1 0 1 2 1 2 1"
  expect spare[20..30].join(" ") == "0 0 0 0 0 1 1 1 1 1"
}

test "a bar lies over its days, and shows what the approval would do to it" {
  tab = open_with(busy_shop())
  style = tab.attribute(css("[aria-label='Bo, 8–13 Jul: Would lose days']"), "style") else ""
  expect style == "grid-column: 4 / 10;"
  expect tab.attribute(css(".leave.is-waiting"), "aria-label") == "Cy, 19–23 Jul: Waiting"

  tab.click("Approve in full")
  expect tab.attribute(css(".leave.is-approved"), "aria-label") == "Ann, 5–9 Jul: Approved"
  expect tab.attribute(css(".leave.is-judged"), "aria-label") == "Bo, 12–13 Jul: This request"
}

test "a long season is shown nine weeks at a time" {
  var plan = busy_shop()
  plan.add_request(ann, dates(13, 14, month: 9))
  tab = open_with(plan)
  expect tab.texts(css(".chart h2")) == ["5 Jul – 5 Sep 2027"] and tab.is_disabled("Earlier weeks")
  tab.click("Later weeks")
  expect tab.texts(css(".chart h2")) == ["19 Jul – 19 Sep 2027"] and tab.is_disabled("Later weeks")
  tab.click("Next request")
  expect tab.texts(css(".chart h2")) == ["5 Jul – 5 Sep 2027"]
}

test "the chart labels its weeks, shades days off and marks the tight days" {
  tab = open_with(busy_shop())
  expect tab.texts(css(".week")) == ["5 Jul", "12 Jul", "19 Jul", "26 Jul"]
  expect tab.count(css(".cell.off")) == 4 * (2 + 2 + 2 + 4)
  expect tab.count(css(".spare.tight")) == 8 and tab.count(css(".spare.short")) == 0
}

test "the chart marks the days that a departure leaves short" {
  var plan = busy_shop()
  give_leave(edit plan, ann, dates(5, 9))
  plan.remove_person(bo)
  tab = open_with(plan)
  tab.click("Absences")
  expect tab.texts(css(".spare.short")) == List.filled(8, "-1")
  expect tab.has_text(css("p.alert"), "Mon 5 Jul, Tue 6 Jul, Wed 7 Jul, Thu 8 Jul and 1 more.")
}

test "both charts mark extra days, and count them in the cover" {
  var plan = team()
  for date in [8, 9] { add_booking(edit plan, tess, july(date)) }
  add_booking(edit plan, di, july(8))
  plan.add_request(di, dates(5, 8))
  tab = open_with(plan)
  expect tab.texts(css(".legend small")) == ["This request", "Extra day"]
  expect tab.count(css(".leave.is-extra")) == 3
  expect tab.attribute(css("[aria-label='Tess, 9 Jul: Extra day']"), "style")
    == "grid-column: 5 / 6;"

  // Di's booking would be cancelled by the approval.
  expect tab.texts(css(".spare"))[..5].join(" ") == "2 2 2 2 2"
  tab.click("Absences")
  expect tab.count(css(".leave")) == 3 and tab.count(css(".leave.is-extra")) == 3
  expect tab.texts(css(".spare"))[..5].join(" ") == "3 3 3 3 2"
}
