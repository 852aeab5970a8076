// Every request, with what can still be done about it.
import fields
import time
import extra/data_table
import ./desk
import ./impact
import ./marks { Handle }
import ./plan { Plan }
import ./request { Request }
import ./request_buttons { RequestButtons }
import ./request_form
import ./review
import ./stand_in_list { StandInDialog }
import ./words

data Line { id: Int, name: Text, first: time.Date, days: Int, status: Text, note: Text }
Line is fields.Fields

const columns = [
  data_table.column("name", "Person"),
  data_table.column("first", "Asked for"),
  data_table.column("days", "Working days"),
  data_table.column("status", "Status", filter: true),
  data_table.column("note", "Note", cell_class: "wrap"),
  data_table.column("buttons", "Actions", has_data: false),
]

fn outcome(request: Request) -> (Text, Literal) {
  match request.status {
    :pending => ("Waiting", "badge")
    :approved(span) if span == request.asked => ("Approved", "badge success")
    :approved(_) => ("Shortened", "badge warning")
    :declined => ("Declined", "badge danger")
    :withdrawn => ("Withdrawn", "badge muted")
  }
}

fn line_for(plan: Plan, id: Int, request: Request) -> Line {
  Line {
    id,
    name: plan.asker(request).profile.name,
    first: words.date_of(request.asked.first),
    days: plan.asker(request).working_days(request.asked, plan.rota.closed),
    status: outcome(request).0,
    note: request.note,
  }
}

pub view RequestsScreen() {
  var finding_for: Handle? = none
  live lines = desk.plan.requests.map((id, request) => line_for(desk.plan, id, request))
  live table = data_table.table(@lines, line => "{line.id}", columns, default_sort: "first")

  <div class="stack">
    <header class="row">
      <hgroup>
        <h1>"Requests"</h1>
        <p>
          "Withdraw approved leave, and the declined requests that then fit go back in the queue."
        </p>
      </hgroup>
      <request_form.AddButton class="primary"/>
    </header>
    <div class="card">
      <data_table.DataTable table={@table} label="Requests" empty="There are no requests yet.">
        view cell(line, field) {
          request = desk.plan.requests.get(line.id) else return
          match field {
            "first" => "{words.dates_with_year(request.asked)}"
            "status" => <Outcome request={request}/>
            "buttons" => <RequestButtons
              id={line.id}
              request={request}
              on.find_stand_in={@finding_for = desk.handle(:request, line.id)}
            />
            else => "{@table.cell_text(line, field)}"
          }
        }
      </data_table.DataTable>
    </div>
    if @finding_for is some(shown) {
      <StandInDialog shown={shown} on.close={@finding_for = none}/>
    }
  </div>
}

view Outcome(request: Request) {
  (label, badge) = outcome(request)

  <span class="outcome">
    <span class={badge}>{label}</span>
    if request.status is :approved(span) and span != request.asked { " to {words.dates(span)}" }
  </span>
}
