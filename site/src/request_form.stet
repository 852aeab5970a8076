// The dialog for entering a request, or correcting one that's pending.
import icons { Icon }
import time
import widgets/dialog
import ./date_field { SpanFields, SpanHint, entered_span }
import ./days { Span }
import ./desk
import ./edits { merge }
import ./marks { Handle }
import ./person_field { PersonField }
import ./request { Request }
import ./words

pub type Purpose = adding | amending(Handle)

var purpose: Purpose? = none

pub fn open(next: Purpose) { @purpose = next }

pub view AddButton(...button) {
  <button disabled={desk.plan.rota.people.is_empty()} on.click={open(:adding)} ...>
    <Icon name={icons.plus}/>"Add request"
  </button>
}

pub view RequestDialog() {
  opened_for = @purpose else return

  match opened_for {
    :adding => <Form amended={none} saved={none}/>
    :amending(shown) => <Form amended={shown} saved={desk.plan.requests.get(shown.number)}/>
  }
}

view Form(amended: Handle?, saved: Request?) {
  var opened = saved
  var who: Handle? = saved.map(request => desk.handle(:person, request.who))
  var first: time.Date? = saved.map(request => words.date_of(request.asked.first))
  var last: time.Date? = saved.map(request => words.date_of(request.asked.last))
  var note: Text = saved?.note else ""

  live asked = entered_span(@first, @last)
  live subject = if amended is none { @who } else { amended }
  live is_too_late =
    amended is some(shown) and desk.plan.requests.get(shown.number)?.status is not some(:pending)

  fn save() {
    (some(person), some(span), text) = copy (@who, @asked, "{@note.trim()}") else return
    name = copy (desk.person_of(person) else return).profile.name
    leave = "{name}'s {words.dates(span)}"
    if amended is some(shown) {
      was = copy (@opened else return)
      is_saved = desk.change_shown(shown, "Saved {leave}.", (plan, id) => {
        latest = copy plan.requests[id]
        plan.amend_request(
          id,
          merge(was.asked, span, latest.asked),
          merge(was.note, text, latest.note),
        )
      })

      if is_saved == true { @purpose = none }
      return
    }

    added = desk.change_shown(
      person,
      "Added {leave}.",
      (plan, asker) => plan.add_request(asker, span, note: text),
    )
    if added is none { return }

    // Requests come in by the dozen, so the form stays open for the next one.
    (@who, @first, @last, @note) = (none, none, none, "")
    Window.focus("asker")
  }

  title = if amended is none { "New request" } else { "Edit request" }

  <dialog.AlertDialog aria-label={title} on.close={@purpose = none}>
    <form on.submit={save()}>
      <h2>{title}</h2>
      <PersonField
        label="Who is asking"
        id="asker"
        required
        disabled={amended is not none}
        chosen={edit @who}
      />
      <SpanFields first={edit @first} last={edit @last}/>
      <label>"Note (optional)" <input value={edit @note}/></label>
      <p class="summary" role="status">
        if @asked is some(span) {
          <Length who={desk.number_of(@who)} span={span}/>
        } else {
          <SpanHint first={@first} last={@last}/>
        }
      </p>
      if @subject is some(shown) and not desk.has(shown) {
        <p class="alert danger" role="alert">{shown.absence()}</p>
      } else if @is_too_late {
        <p class="alert danger" role="alert">
          "This request is no longer waiting, so it can't be corrected."
        </p>
      }
      <footer>
        <button type="button" on.click={@purpose = none}>
          if amended is none { "Close" } else { "Cancel" }
        </button>
        <button class="primary">
          if amended is none { "Add to the queue" } else { "Save" }
        </button>
      </footer>
    </form>
  </dialog.AlertDialog>
}

view Length(who: Int?, span: Span) {
  member = desk.plan.rota.people.get(who else return) else return

  "That's {words.working_days(member.working_days(span, desk.plan.rota.closed))} for {member.profile.name}."
}
