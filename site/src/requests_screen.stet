// Every request, with what can still be done about it.
import fields
import icons { Icon }
import locale
import time
import extra/data_table
import widgets/dialog
import ./desk
import ./impact
import ./plan { Plan }
import ./request { Request }
import ./request_form
import ./review
import ./screens
import ./words

data Line { id: Int, name: Text, first: time.Date, days: Int, status: Text, note: Text }
Line is fields.Fields

const columns = [
  data_table.column("name", "Person"),
  data_table.column("first", "Asked for"),
  data_table.column("days", "Working days"),
  data_table.column("status", "Status", filter: true),
  data_table.column("note", "Note", cell_class: "wrap"),
  data_table.column("buttons", "Actions", has_data: false),
]

fn outcome(request: Request) -> (Text, Literal) {
  match request.status {
    :pending => ("Waiting", "badge")
    :approved(span) if span == request.asked => ("Approved", "badge success")
    :approved(_) => ("Shortened", "badge warning")
    :declined => ("Declined", "badge danger")
    :withdrawn => ("Withdrawn", "badge muted")
  }
}

fn line_for(plan: Plan, id: Int, request: Request) -> Line {
  Line {
    id,
    name: plan.asker(request).profile.name,
    first: words.date_of(request.asked.first),
    days: plan.asker(request).working_days(request.asked, plan.rota.closed),
    status: outcome(request).0,
    note: request.note,
  }
}

fn describe(id: Int) -> Text {
  request = desk.plan.requests[id]
  "{desk.plan.asker(request).profile.name}'s {words.dates(request.asked)}"
}

action withdraw(id: Int) {
  skip if running

  leave = describe(id)
  returning = impact.brought_back(desk.plan, id).map(other => describe(other))
  detail = if returning.is_empty() {
    "No declined request would fit as a result."
  } else {
    "That brings {locale.list(returning)} back to the queue."
  }

  if not await dialog.confirm("Withdraw {leave}?", detail: detail, accept: "Withdraw") { return }
  count = impact.brought_back(desk.plan, id).size
  news = if count > 0 { " {words.requests(count)} came back to the queue." } else { "" }
  desk.change("Withdrew {leave}.{news}", plan => plan.withdraw(id))
}

pub view RequestsScreen() {
  live lines = desk.plan.requests.map((id, request) => line_for(desk.plan, id, request))
  live table = data_table.table(@lines, line => "{line.id}", columns, default_sort: "first")

  <div class="stack">
    <header class="row">
      <hgroup>
        <h1>"Requests"</h1>
        <p>
          "Withdraw approved leave, and the declined requests that then fit go back in the queue."
        </p>
      </hgroup>
      <request_form.AddButton class="primary"/>
    </header>
    <div class="card">
      <data_table.DataTable table={@table} label="Requests" empty="There are no requests yet.">
        view cell(line, field) {
          request = desk.plan.requests.get(line.id) else return
          match field {
            "first" => "{words.dates_with_year(request.asked)}"
            "status" => <Outcome request={request}/>
            "buttons" => <Buttons id={line.id} request={request}/>
            else => "{@table.cell_text(line, field)}"
          }
        }
      </data_table.DataTable>
    </div>
  </div>
}

view Outcome(request: Request) {
  (label, badge) = outcome(request)

  <span class="outcome">
    <span class={badge}>{label}</span>
    if request.status is :approved(span) and span != request.asked { " to {words.dates(span)}" }
  </span>
}

view Buttons(id: Int, request: Request) {
  leave = describe(id)

  <div class="row row-buttons">
    match request.status {
      :pending => <button
        class="small"
        aria-label="Judge {leave}"
        on.click={
          review.open(id)
          screens.show(:queue)
        }
      >
        "Judge"
      </button>
      :approved(span) => {
        <button class="small" aria-label="Withdraw {leave}" on.click={withdraw(id)}>
          "Withdraw"
        </button>
        if span != request.asked and desk.plan.rota.fits(request.who, request.asked) {
          <button
            class="small"
            aria-label="Approve the rest of {leave}"
            on.click={approve_rest(id)}
          >
            "Approve the rest"
          </button>
        }
      }
      :declined | :withdrawn => <button
        class="small"
        aria-label="Reopen {leave}"
        on.click={desk.change("Reopened {leave}.", plan => plan.reopen(id))}
      >
        "Reopen"
      </button>
    }
    if request.status is :pending {
      <button
        class="ghost icon small"
        aria-label="Edit {leave}"
        data-tip="Edit"
        on.click={request_form.open(:amending(id))}
      >
        <Icon name={icons.pencil}/>
      </button>
    }
    if request.status is not :approved(_) {
      <button
        class="ghost icon small"
        aria-label="Delete {leave}"
        data-tip="Delete"
        on.click={
          if event.click_count < 2 {
            desk.change("Deleted {leave}.", plan => plan.delete_request(id))
          }
        }
      >
        <Icon name={icons.trash_2}/>
      </button>
    }
  </div>
}

action approve_rest(id: Int) {
  skip if running

  (leave, asked) = (describe(id), desk.plan.requests[id].asked)
  after = impact.after_approving(desk.plan, id, asked)
  losers = impact.shut_out(desk.plan, after).map(other => describe(other))
  detail = "That would shut out {if losers.is_empty() { "nobody" } else { locale.list(losers) }}."
  if await dialog.confirm("Approve all of {leave}?", detail: detail, accept: "Approve") {
    desk.change("Approved all of {leave}.", plan => _ = plan.approve(id, asked))
  }
}
