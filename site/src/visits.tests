// Opens the page on a plan of the test's choosing.
import json
import test_tabs { BrowserTab, open_blank_tab }
import ./fixtures { ann, bo, cy, di, shop_plan, span }
import ./plan { Plan }

// A test can't write to :unsent before the page has loaded, so this uses the earlier store.
pub fn open_with(plan: Plan) -> BrowserTab {
  tab = open_blank_tab()
  tab.store(:local, "time-off", json.fill(`{"plan": ?}`, plan))
  tab.visit("/")
  tab
}

// Ann asks for 5–9 July, Bo for 8–13 July, Di for 7 July and Cy for 19–23 July.
pub fn busy_shop() -> Plan {
  var plan = shop_plan()
  plan.add_request(ann, span(0, 4), note: "Seaside")
  plan.add_request(bo, span(3, 8))
  plan.add_request(di, span(2, 2))
  plan.add_request(cy, span(14, 18))
  plan
}
