// Follows the example in README.md, step by step. Change the two together.
import test_tabs { css, open_blank_tab, wait }
import ./fixtures { day_of, july, today }
import ./words

with test_tabs

test "the README's example runs as shown, before its leave, during it and years later" {
  set_time_limit(120s)
  day = each(today, july(8), day_of(12, 31, year: 2031))
  tab = open_blank_tab()
  wait(24h * (day - today))
  tab.visit("/")

  // In the page's own example, Priya was refused 24 days ago. So this shows that the clock is set.
  expect tab.texts(css(".refused"))[0] == "Refused {words.with_year(day - 24)}"
  for button in ["Start with my own team", "Team"] { tab.click(button) }
  for name in ["Ann", "Bo", "Cy"] {
    tab.click("Add person")
    tab.type("Name", name)
    tab.click("Save")
  }

  tab.click("Cover")
  for weekday in ["Thursday", "Friday"] { tab.type("Whole team on {weekday}", "2") }
  for button in ["Queue", "Add request"] { tab.click(button) }
  for (name, first, last) in [
    ("Ann", "2027-07-05", "2027-07-09"), ("Bo", "2027-07-08", "2027-07-13"),
  ] {
    tab.type("Who is asking", name)
    tab.type("First day", first)
    tab.type("Last day", last)
    tab.click("Add to the queue")
  }

  tab.click("Close")
  expect tab.texts(css(".request h2")) == ["Ann"]
  expect tab.texts(css(".verdict")) == ["All of it fits."]
  expect tab.texts(css(".thinnest p")) == ["Thu 8 Jul", "Whole team: 2 in, 2 needed"]
  expect tab.texts(css(".balance p"))[0] == "20 → 15"
  expect tab.is_visible("Would shut out") and tab.texts(css(".shut-out .whose")) == ["Bo 8–13 Jul"]
  expect tab.texts(css(".shut-out small")) == ["At most 2 of 4 days"]
  tab.click("Approve in full")
  expect tab.texts(css(".verdict strong"))
    == ["The longest part that fits is 12–13 Jul (2 working days)."]

  for button in ["Approve 12–13 Jul only", "Replies", "Copy the reply to Ann"] { tab.click(button) }
  expect tab.copied() == """
    Hi Ann,

    Your leave for 5–9 Jul 2027 is approved. Enjoy it!

    In all, that takes 5 days off your balance, and leaves 15.
    """
  expect tab.is_visible(
    "I can't give you all of 8–13 Jul 2027, but 12–13 Jul is approved. We'd be short of people on Thu 8 Jul."
  )

  for button in ["Absences", "Copy"] { tab.click(button) }
  expect tab.copied() == """
    Ann: 5 Jul 2027 to 9 Jul 2027 (5 days), back Mon 12 Jul
    Bo: 12 Jul 2027 to 13 Jul 2027 (2 days), back Wed 14 Jul
    """
}
