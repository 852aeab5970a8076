// Opens the page on a plan of the test's choosing.
import json
import test_tabs { BrowserTab, open_blank_tab }
import ./plan { Plan }

// A test can't write to :unsent before the page has loaded, so this uses the earlier store.
pub fn open_with(plan: Plan) -> BrowserTab {
  tab = open_blank_tab()
  tab.store(:local, "time-off", json.fill(`{"plan": ?}`, plan))
  tab.visit("/")
  tab
}
