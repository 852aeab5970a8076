// The dialog for entering a request, or correcting one that's pending.
import icons { Icon }
import time
import widgets/dialog
import ./date_field { SpanFields, SpanHint, entered_span }
import ./days { Span }
import ./desk
import ./edits { merge }
import ./request { Request }
import ./words

pub type Purpose = adding | amending(Int)

var purpose: Purpose? = none

pub fn open(next: Purpose) { @purpose = next }

pub view AddButton(...button) {
  <button disabled={desk.plan.rota.people.is_empty()} on.click={open(:adding)} ...>
    <Icon name={icons.plus}/>"Add request"
  </button>
}

pub view RequestDialog() {
  opened_for = @purpose else return

  match opened_for {
    :adding => <Form id={none} saved={none}/>
    :amending(id) => <Form id={id} saved={desk.plan.requests.get(id)}/>
  }
}

view Form(id: Int?, saved: Request?) {
  var opened = saved
  var who: Int? = saved?.who
  var first: time.Date? = saved.map(request => words.date_of(request.asked.first))
  var last: time.Date? = saved.map(request => words.date_of(request.asked.last))
  var note: Text = saved?.note else ""

  live asked = entered_span(@first, @last)
  live is_too_late =
    id is some(amended) and desk.plan.requests.get(amended)?.status is not some(:pending)

  fn save() {
    (some(person), some(span), text) = (@who, @asked, "{@note.trim()}") else return
    name = copy (desk.plan.rota.people.get(person)?.profile.name else return)
    leave = "{name}'s {words.dates(span)}"
    if id is some(amended) {
      was = copy (@opened else return)
      desk.change("Saved {leave}.", plan => {
        latest = copy (plan.requests.get(amended) else return)
        plan.amend_request(
          amended,
          merge(was.asked, span, latest.asked),
          merge(was.note, text, latest.note),
        )
      })

      if not @is_too_late { @purpose = none }
      return
    }

    // Requests come in by the dozen, so the form stays open for the next one.
    desk.change("Added {leave}.", plan => plan.add_request(person, span, note: text))
    (@who, @first, @last, @note) = (none, none, none, "")
    Window.focus("asker")
  }

  title = if id is none { "New request" } else { "Edit request" }

  <dialog.AlertDialog aria-label={title} on.close={@purpose = none}>
    <form on.submit={save()}>
      <h2>{title}</h2>
      <label>
        "Who is asking"
        <select id="asker" required disabled={id is not none} value={edit @who}>
          <option value="">"Choose a person"</option>
          for person, member in desk.plan.rota.people key person {
            <option value="{person}">{member.profile.name}</option>
          }
        </select>
      </label>
      <SpanFields first={edit @first} last={edit @last}/>
      <label>"Note (optional)" <input value={edit @note}/></label>
      <p class="summary" role="status">
        if @asked is some(span) {
          <Length who={@who} span={span}/>
        } else {
          <SpanHint first={@first} last={@last}/>
        }
      </p>
      if @is_too_late {
        <p class="alert danger" role="alert">
          "This request is no longer waiting, so it can't be corrected."
        </p>
      }
      <footer>
        <button type="button" on.click={@purpose = none}>
          if id is none { "Close" } else { "Cancel" }
        </button>
        <button class="primary">
          if id is none { "Add to the queue" } else { "Save" }
        </button>
      </footer>
    </form>
  </dialog.AlertDialog>
}

view Length(who: Int?, span: Span) {
  member = desk.plan.rota.people.get(who else return) else return

  "That's {words.working_days(member.working_days(span, desk.plan.rota.closed))} for {member.profile.name}."
}
