// The dialogs for entering a request, and for correcting one that's pending.
import icons { Icon }
import time
import widgets/dialog
import ./date_field { SpanFields, SpanHint, entered_span }
import ./days { Span }
import ./desk
import ./field_merge { merge }
import ./gone_alert { GoneAlert }
import ./marks { Handle }
import ./person_field { PersonField }
import ./request { Request }
import ./words

// `opened` is the request as it was when its form opened.
type Purpose = adding | amending(Handle, opened: Request)

var purpose: Purpose? = none

pub fn open_to_amend(id: Int) {
  @purpose = :amending(desk.handle(:request, id), opened: desk.plan.requests[id])
}

fn close() { @purpose = none }

pub view AddButton(...button) {
  <button disabled={desk.plan.rota.people.is_empty()} on.click={@purpose = :adding} ...>
    <Icon name={icons.plus}/>"Add request"
  </button>
}

pub view RequestDialog() {
  opened_for = @purpose else return

  match opened_for {
    :adding => <AddForm/>
    :amending(shown, opened) => <AmendForm shown={shown} opened={opened}/>
  }
}

// What's in a form's fields.
data Draft {
  who: Handle? = none,
  first: time.Date? = none,
  last: time.Date? = none,
  note: Text = "",
}

// A draft that's ready to save. `leave` is how a message names it.
data Entry { who: Handle, asked: Span, note: Text, leave: Text }

// It's none while a field is missing, or if the person is gone.
fn finish(draft: Draft) -> Entry? {
  (who, asked) = (try draft.who, try entered_span(draft.first, draft.last))
  name = (try desk.person_of(who)).profile.name
  Entry { who, asked, note: draft.note.trim(), leave: words.whose_dates(name, asked) }
}

view AddForm() {
  var draft = Draft {}

  fn add() {
    entry = finish(@draft) else return
    added = desk.change_shown(
      entry.who,
      "Added {entry.leave}.",
      (plan, who) => plan.add_request(who, entry.asked, note: entry.note),
    )
    if added is none { return }

    // Requests come in by the dozen, so the form stays open for the next one.
    @draft = Draft {}
    Window.focus("asker")
  }

  <Form title="New request" draft={edit @draft} on.submit={add()}>
    <GoneAlert shown={@draft.who}/>
    <footer>
      <button type="button" on.click={close()}>"Close"</button>
      <button class="primary">"Add to the queue"</button>
    </footer>
  </Form>
}

view AmendForm(shown: Handle, opened: Request) {
  var draft = Draft {
    who: desk.handle(:person, opened.who),
    first: words.date_of(opened.asked.first),
    last: words.date_of(opened.asked.last),
    note: opened.note,
  }

  fn save() {
    (entry, was) = (finish(@draft) else return, copy opened)
    is_saved = desk.change_shown(shown, "Saved {entry.leave}.", (plan, id) => {
      latest = copy plan.requests[id]
      asked = merge(was.asked, entry.asked, latest.asked)
      plan.amend_request(id, asked, merge(was.note, entry.note, latest.note))
    })

    if is_saved == true { close() }
  }

  <Form title="Edit request" draft={edit @draft} is_person_fixed={true} on.submit={save()}>
    <GoneAlert shown={shown}/>
    if desk.request_of(shown) is some(request) and request.status is not :pending {
      <p class="alert danger" role="alert">
        "This request is no longer waiting, so it can't be corrected."
      </p>
    }
    <footer>
      <button type="button" on.click={close()}>"Cancel"</button>
      <button class="primary">"Save"</button>
    </footer>
  </Form>
}

// The dialog and the fields that both forms have. `children` are their alerts and buttons.
view Form(
  title: Str,
  edit draft: Draft,
  children: view(),
  on.submit,
  is_person_fixed: Bool = false,
) {
  <dialog.AlertDialog aria-label={title} on.close={close()}>
    <form on.submit={on.submit()}>
      <h2>{title}</h2>
      <PersonField
        label="Who is asking"
        id="asker"
        required
        disabled={is_person_fixed}
        chosen={edit @draft.who}
      />
      <SpanFields first={edit @draft.first} last={edit @draft.last}/>
      <label>"Note (optional)" <input value={edit @draft.note}/></label>
      <p class="summary" role="status">
        if entered_span(@draft.first, @draft.last) is some(span) {
          <Length who={@draft.who} span={span}/>
        } else {
          <SpanHint first={@draft.first} last={@draft.last}/>
        }
      </p>
      children()
    </form>
  </dialog.AlertDialog>
}

view Length(who: Handle?, span: Span) {
  member = desk.person_of(who) else return

  "That's {words.working_days(member.working_days(span, desk.plan.rota.closed))} for {member.profile.name}."
}
