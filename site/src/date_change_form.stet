// The dialog for changing the dates of approved leave.
import time
import widgets/dialog
import ./date_field { SpanFields, SpanHint, entered_span }
import ./days { Span }
import ./desk
import ./forecast_words { describe_losses, describe_return, news_of_return }
import ./gone_alert { GoneAlert }
import ./impact
import ./margin
import ./marks { Handle }
import ./person { Person }
import ./request { Request }
import ./words

// The request, and the dates that were approved when the form opened.
var changing: (Handle, Span)? = none

pub fn open(id: Int, approved: Span) { @changing = (desk.handle(:request, id), approved) }

pub view ChangeDialog() {
  (shown, opened) = @changing else return

  <Form shown={shown} opened={opened}/>
}

view Form(shown: Handle, opened: Span) {
  var first: time.Date? = words.date_of(opened.first)
  var last: time.Date? = words.date_of(opened.last)
  live entered = entered_span(@first, @last)

  // Undo or another tab can take the leave away while the form is open.
  live is_approved = desk.plan.requests.get(shown.number)?.status is some(:approved(_))
  live leave: Request? = if @is_approved { desk.request_of(shown) } else { none }

  fn save() {
    (some(span), some(request)) = copy (@entered, @leave) else return
    if span == opened or change_dates(shown, request, span) { @changing = none }
  }

  <dialog.AlertDialog aria-label="Change dates" on.close={@changing = none}>
    <form on.submit={save()}>
      <h2>"Change dates"</h2>
      if @leave is some(request) and request.granted() is some(approved) {
        <p class="approved">
          "{desk.plan.asker(request).profile.name} has {words.dates_with_year(approved)} approved."
        </p>
      }
      <SpanFields first={edit @first} last={edit @last}/>
      <div class="stack preview" role="status">
        if @entered is some(span) {
          if @leave is some(request) {
            <Preview id={shown.number} request={request} span={span} is_changed={span != opened}/>
          }
        } else {
          <p><SpanHint first={@first} last={@last}/></p>
        }
      </div>
      if @is_approved {
        <GoneAlert shown={shown}/>
      } else {
        <p class="alert danger" role="alert">
          "This leave is no longer approved, so its dates can't be changed."
        </p>
      }
      <footer>
        <button type="button" on.click={@changing = none}>"Cancel"</button>
        <button class="primary">"Save"</button>
      </footer>
    </form>
  </dialog.AlertDialog>
}

// Returns false if the change was refused.
fn change_dates(shown: Handle, request: Request, span: Span) -> Bool {
  name = copy desk.plan.asker(request).profile.name
  returning = impact.returning(desk.plan, impact.after_changing(desk.plan, shown.number, span))
  done = "Changed {name}'s leave to {words.dates(span)}.{news_of_return(returning.size)}"
  desk.change_shown(shown, done, (plan, id) => plan.change_dates(id, span)) == true
}

view Preview(id: Int, request: Request, span: Span, is_changed: Bool) {
  (rota, member) = (desk.plan.rota, desk.plan.asker(request))
  before = member.balance(rota.closed)
  after = if is_changed { member.with_leave(id, span).balance(rota.closed) } else { before }
  reasons = margin.obstacles_to_change(rota, member, id, span).map(words.obstacle)

  <p class="balance">"Balance: " <strong>"{before} → {after}"</strong></p>
  if not is_changed {
    <p class="muted">"Saving these dates changes nothing."</p>
  } else if not reasons.is_empty() {
    <p class="alert danger">"These dates don't fit. {reasons.join(" ")}"</p>
  } else {
    <Effects id={id} member={member} span={span}/>
  }
}

view Effects(id: Int, member: Person, span: Span) {
  after = impact.after_changing(desk.plan, id, span)
  cancelled = member.extra_days_in(span)

  <p>{describe_losses(after)}</p>
  if describe_return(impact.returning(desk.plan, after)) is some(news) { <p>{news}</p> }
  if words.cancellation(member.profile.name, cancelled, deed: "Saving") is some(notice) {
    <p class="warning">{notice}</p>
  }
}
