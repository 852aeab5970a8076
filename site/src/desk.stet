// The plan that the page is working on, which is saved in the browser.
import json { Json }
import locale
import page { StorageArea }
import storage
import extra/undo as versions
import widgets/toasts
import ./days { Day }
import ./example
import ./marks { Handle, Marks, Subject }
import ./person { Person }
import ./plan { Plan }
import ./request { Request }

pub const storage_key = "time-off"

data Saved is Json { plan: Plan, is_example: Bool = false, marks: Marks = Map() }

var first_visit = Saved { plan: example.practice(today()), is_example: true }
var history = versions.History<Saved>.new(max_steps: 200)

// Only the area :unsent outlasts a crash of the browser. A plan that an earlier version left in
// :local stands in until the first change.
live earlier_store = storage.slot(storage_key, @first_visit)

live store = storage.slot(
  storage_key,
  @earlier_store.value,
  area: :unsent,
  on.outside_change: forget_history(),
)

pub live plan = @store.value.plan
pub live is_example = @store.value.is_example
pub live can_undo = @history.can_undo()
pub live can_redo = @history.can_redo()

pub fn can_read(text: Str) -> Bool { json.try_decode<Saved>(text) is not none }

// Returns false if the browser refuses. A tab that was open when the saved plan was damaged still
// has the last good one, and saves that in its place.
pub fn remove_damaged(area: StorageArea, key: Str) -> Bool {
  last_good = copy @store.found
  if not Storage.set(area, key, none) { return false }
  @store.read_again()
  if @store.found is none and last_good is some(saved) { @store.set(saved) }
  true
}

pub fn today() -> Day {
  date = locale.local_date(Clock.now()) else panic("the clock is outside the calendar")
  date.day_number()
}

// Take one when a record is shown, and keep it for as long as a form or a question is open.
pub fn handle(subject: Subject, number: Int) -> Handle {
  Handle(@plan, @store.value.marks, subject, number)
}

pub fn for_decision(id: Int) -> Handle { handle(:decision(@plan.requests[id]), id) }

pub fn has(shown: Handle) -> Bool { shown.is_found_in(@plan, @store.value.marks) }

// It's none once the record is gone.
pub fn number_of(shown: Handle?) -> Int? {
  if shown is some(record) and has(record) { record.number } else { none }
}

// The person that was shown, as they are now.
pub fn person_of(shown: Handle?) -> Person? { @plan.rota.people.get(try number_of(shown)) }

// The request that was shown, as it is now.
pub fn request_of(shown: Handle) -> Request? { @plan.requests.get(try number_of(shown)) }

// For a change that names no person, request or booking.
pub fn change(done: Str, make_change: pure fn(edit Plan)) {
  fresh = page.uuid()
  save(done, saved => saved.change_plan(fresh, make_change))
}

// Gives `rule` the newest saved plan and the record's number, and returns its answer. If what was
// shown isn't in that plan, this changes nothing, says so, and returns none.
pub fn change_shown<R: Owned>(
  shown: Handle,
  done: Str,
  rule: pure fn(edit Plan, Int) -> R,
) -> ignorable R? {
  fresh = page.uuid()
  answer = save(done, saved => if shown.is_found_in(saved.plan, saved.marks) {
    some(saved.change_plan(fresh, plan => rule(edit plan, shown.number)))
  } else {
    none
  })

  if answer is none {
    toasts.show("{shown.gone_message()} Nothing was changed.", kind: :error)
  }

  answer
}

fn Saved.change_plan<R: Owned>(edit self, fresh: Str, make_change: pure fn(edit Plan) -> R) -> R {
  before = copy @plan
  answer = make_change(edit @plan)
  if @plan != before { @marks = marks.carry_over(before, @marks, @plan, fresh) }
  answer
}

pub fn replace_plan(done: Str, next: Plan, is_example: Bool = false) {
  fresh = page.uuid()
  save(done, saved => {
    if saved.plan != next { saved.marks = marks.renew(next, fresh) }
    (saved.plan, saved.is_example) = (next, is_example)
  })
}

pub fn keep_example() {
  save("The example is now your own plan.", saved => saved.is_example = false)
}

// Changes the newest saved value, as one step for Undo, and says `done` if anything changed.
fn save<R: Owned>(done: Str, make_change: pure fn(edit Saved) -> R) -> R {
  (before, answer) = @store.change(saved => {
    unchanged = copy saved
    (unchanged, make_change(edit saved))
  })

  if before != @store.value {
    @history.record(before)
    offer_undo(done)
  }

  answer
}

// Only the latest change has a toast, so that its button can't undo some other change.
action offer_undo(done: Text) {
  restart if running

  if await toasts.show_with_button(done, "Undo", duration: 6s) { undo() }
}

pub fn undo() {
  @store.read_again()
  var saved = copy @store.value
  if @history.undo(edit saved) { @store.set(saved) }
  offer_undo.stop()
}

pub fn redo() {
  @store.read_again()
  var saved = copy @store.value
  if @history.redo(edit saved) { @store.set(saved) }
}

// An undo after another tab's change would erase that tab's work.
fn forget_history() {
  @history.clear()
  offer_undo.stop()
}
