// The plan that the page is working on, which is saved in the browser.
import json { Json }
import locale
import storage
import ./days { Day }
import ./example
import ./plan { Plan }

data Saved is Json { plan: Plan, is_example: Bool = false }

var first_visit = Saved { plan: example.practice(today()), is_example: true }

live store = storage.slot("time-off", @first_visit)

pub live plan = @store.value.plan

pub fn today() -> Day {
  date = locale.local_date(Clock.now()) else panic("the clock is outside the calendar")
  date.day_number()
}
