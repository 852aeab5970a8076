// The plan that the page is working on, which is saved in the browser.
import json { Json }
import locale
import page { StorageArea }
import storage
import extra/undo as versions
import widgets/toasts
import ./days { Day }
import ./example
import ./plan { Plan }

pub const storage_key = "time-off"

data Saved is Json { plan: Plan, is_example: Bool = false }

var first_visit = Saved { plan: example.practice(today()), is_example: true }
var history = versions.History<Saved>.new(max_steps: 200)

// Only the area :unsent outlasts a crash of the browser. A plan that an earlier version left in
// :local stands in until the first change.
live earlier_store = storage.slot(storage_key, @first_visit)

live store = storage.slot(
  storage_key,
  @earlier_store.value,
  area: :unsent,
  on.outside_change: forget_history(),
)

pub live plan = @store.value.plan
pub live is_example = @store.value.is_example
pub live can_undo = @history.can_undo()
pub live can_redo = @history.can_redo()

pub fn can_read(text: Str) -> Bool { json.try_decode<Saved>(text) is not none }

// Returns false if the browser refuses. A tab that was open when the saved plan was damaged still
// has the last good one, and saves that in its place.
pub fn remove_damaged(area: StorageArea, key: Str) -> Bool {
  last_good = copy @store.found
  if not Storage.set(area, key, none) { return false }
  @store.read_again()
  if @store.found is none and last_good is some(saved) { @store.set(saved) }
  true
}

pub fn today() -> Day {
  date = locale.local_date(Clock.now()) else panic("the clock is outside the calendar")
  date.day_number()
}

pub fn change(done: Str, make_change: pure fn(edit Plan)) {
  save(done, saved => make_change(edit saved.plan))
}

pub fn replace_plan(done: Str, next: Plan, is_sample: Bool = false) {
  save(done, saved => saved = Saved { plan: next, is_example: is_sample })
}

pub fn keep_example() {
  save("The example is now your own plan.", saved => saved.is_example = false)
}

// Changes the newest saved value, as one step for Undo, and says `done` if anything changed.
fn save(done: Str, make_change: pure fn(edit Saved)) {
  before = @store.change(saved => {
    unchanged = copy saved
    make_change(edit saved)
    unchanged
  })

  if before == @store.value { return }
  @history.record(before)
  offer_undo(done)
}

// Only the latest change has a toast, so that its button can't undo some other change.
action offer_undo(done: Text) {
  restart if running

  if await toasts.show_with_button(done, "Undo", duration: 6s) { undo() }
}

pub fn undo() {
  @store.read_again()
  var saved = copy @store.value
  if @history.undo(edit saved) { @store.set(saved) }
  offer_undo.stop()
}

pub fn redo() {
  @store.read_again()
  var saved = copy @store.value
  if @history.redo(edit saved) { @store.set(saved) }
}

// An undo after another tab's change would erase that tab's work.
fn forget_history() {
  @history.clear()
  offer_undo.stop()
}
