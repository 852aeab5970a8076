// The extra days on the Cover screen, with the form that books one.
import time
import extra/data_table
import ./booking_actions
import ./clicks { is_first_click }
import ./date_field { DateField }
import ./days { weekday }
import ./desk
import ./extra_days
import ./marks { Handle }
import ./person_field { PersonField }
import ./words

const columns = [
  data_table.column("date", "Day", has_data: false),
  data_table.column("name", "Person", sortable: false, cell_class: "wrap"),
  data_table.column("is_needed", "Status", sortable: false),
  data_table.actions_column("Actions", width: 112),
]

pub view BookingSection() {
  live all = extra_days.list(desk.plan.rota)
  live table = data_table.table(@all, extra => "{extra.who} {extra.day}", columns, is_paged: false)

  <section class="card stack extra-days">
    <h2>"Extra days"</h2>
    <p class="muted">
      "Someone who's booked for a date outside their pattern counts as in. No balance changes."
    </p>
    <BookingForm/>
    if not @all.is_empty() {
      <data_table.Table table={@table} label="Extra days">
        view cell(extra, field) {
          match field {
            "date" => "{words.in_full(extra.day)}"
            "is_needed" => if extra.is_needed {
              <span class="badge warning">"Needed"</span>
            } else {
              <span class="badge muted">"Not needed"</span>
            }
            "actions" => <button
              class="small"
              aria-label="Cancel {extra.name}'s extra day on {words.with_year(extra.day)}"
              on.click={
                if is_first_click(event) {
                  booking_actions.cancel(desk.handle(:booking(extra.day), extra.who), extra.day)
                }
              }
            >
              "Cancel"
            </button>
            else => "{@table.cell_text(extra, field)}"
          }
        }
      </data_table.Table>
    }
  </section>
}

view BookingForm() {
  var who: Handle? = none
  var date: time.Date? = none
  live refusal: Text? = explain_refusal(@who, @date)

  fn save() {
    (some(person), some(day)) = copy (@who, @date?.day_number()) else return

    // If another tab has just ruled the booking out, the date stays so that the reason shows.
    if booking_actions.book(person, day) { @date = none }
  }

  <form on.submit={save()}>
    <PersonField label="Who will work" chosen={edit @who}/>
    <DateField label="Extra day" date={edit @date}/>
    <button disabled={@who is none or @date is none or @refusal is not none}>"Book"</button>
  </form>
  if @refusal is some(reason) { <small class="danger" role="alert">{reason}</small> }
}

fn explain_refusal(who: Handle?, date: time.Date?) -> Text? {
  shown = try who
  member = desk.person_of(shown) else return shown.gone_message()
  day = (try date).day_number()
  (name, when) = (member.profile.name, words.with_weekday(day))
  match try member.objection_to(day, desk.plan.rota.closed) {
    :closed => "{when} is a closed day."
    :on_leave => "{when} is within {name}'s approved leave."
    :usual_day => "{name} already works on {words.weekday_names[weekday(day)]}s."
    :booked_already => "{name} is already booked for {when}."
  }
}
