// What the tests of the page share: opening it, doing the usual things, and reading figures back.
import json
import test_tabs { BrowserTab, css, open_blank_tab }
import ./plan { Plan }

// A plan as an earlier version saved it, with no marks.
pub fn as_saved(plan: Plan) -> Text { json.fill(`{"plan": ?}`, plan) }

// A test can't write to :unsent before the page has loaded, so this uses the earlier store.
pub fn open_with(plan: Plan) -> BrowserTab {
  tab = open_blank_tab()
  tab.store(:local, "time-off", as_saved(plan))
  tab.visit("/")
  tab
}

pub fn choose_from_menu(tab: BrowserTab, item: Str) {
  tab.click("More")
  tab.click(item)
}

// The dialog for opening a backup has to be open.
pub fn drop_backup(tab: BrowserTab, text: Str) {
  tab.add_file("backup.json", "application/json", text.bytes)
  tab.drop_files(css(".drop-zone"), ["backup.json"])
}

pub fn open_backup(tab: BrowserTab, text: Str) {
  choose_from_menu(tab, "Open a backup")
  drop_backup(tab, text)
}

// The question's button has the same text as each row's.
pub fn confirm_withdrawal(tab: BrowserTab) { tab.click(css("dialog button", text: "Withdraw")) }

// `leave` is as the page names it, such as "Ann's 5–9 Jul".
pub fn withdraw_leave(tab: BrowserTab, leave: Str) {
  tab.click("Requests")
  tab.click("Withdraw {leave}")
  confirm_withdrawal(tab)
}

// The date is in July.
pub fn fill_in_booking(tab: BrowserTab, name: Str, date: Int) {
  tab.click("Cover")
  tab.type("Who will work", name)
  tab.type("Extra day", "2027-07-{date.zero_pad(2)}")
}

pub fn book_under_cover(tab: BrowserTab, name: Str, date: Int) {
  fill_in_booking(tab, name, date)
  tab.click("Book")
}

// Each extra day that Cover lists, without its button.
pub fn bookings_listed(tab: BrowserTab) -> List<Text> {
  tab.click("Cover")
  tab.texts(css(".extra-days tbody tr > *")).chunks(4).map(row => row[..3].join(" | "))
}

// The cells under one heading of a screen's table.
pub fn read_column(tab: BrowserTab, screen: Str, heading: Str) -> List<Text> {
  tab.click(screen)
  at = tab.texts(css("thead th")).find(heading) else panic("{screen} has no column {heading}")
  tab.texts(css("tbody tr > :nth-child({at + 1})"))
}

pub fn days_left(tab: BrowserTab) -> List<Text> { read_column(tab, "Team", "Days left") }

pub fn last_refused(tab: BrowserTab) -> List<Text> { read_column(tab, "Team", "Last refused") }

// One person's days left and last refusal, such as "20, Never".
pub fn standing(tab: BrowserTab, name: Str) -> Text {
  (left, refused) = (days_left(tab), last_refused(tab))
  at = tab.texts(css(".person strong")).find(name) else panic("{name} isn't listed")
  "{left[at]}, {refused[at]}"
}
