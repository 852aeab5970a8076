// The extra days on the Cover screen, with the form that books one.
import locale
import time
import extra/data_table
import widgets/dialog
import ./date_field { DateField }
import ./days { Day, weekday }
import ./desk
import ./extra_days
import ./marks { Handle }
import ./person { Person }
import ./person_field { PersonField }
import ./words

const columns = [
  data_table.column("date", "Day", has_data: false),
  data_table.column("name", "Person", sortable: false, cell_class: "wrap"),
  data_table.column("is_needed", "Status", sortable: false),
  data_table.actions_column("Actions", width: 112),
]

// Returns whether the day is now booked, as it also is if another tab has just booked it.
pub fn book_extra_day(shown: Handle, day: Day) -> ignorable Bool {
  name = copy (desk.person_of(shown) else return false).profile.name
  done = "Booked {name} for {words.with_weekday(day)}."
  is_booked = desk.change_shown(shown, done, (plan, who) => {
    plan.book_extra_day(who, day) or plan.rota.people[who].extra_days.has(day)
  })

  is_booked == true
}

action cancel(shown: Handle, day: Day) {
  skip if running

  member = desk.person_of(shown) else return
  booking = "{member.profile.name}'s extra day on {words.with_weekday(day)}"
  if desk.plan.rota.depends_on(member, day) {
    is_sure = await dialog.confirm(
      "Cancel {booking}?",
      detail: describe_shortage(member, day),
      accept: "Cancel it",
      decline: "Keep it",
      is_destructive: true,
    )

    if not is_sure { return }
  }

  desk.change_shown(shown, "Cancelled {booking}.", (plan, who) => plan.cancel_extra_day(who, day))
}

fn describe_shortage(stand_in: Person, day: Day) -> Text {
  rota = desk.plan.rota
  shortage = words.shortage(rota.short_without(stand_in, day).map(need => need.skill))
  names = extra_days.relying_on(rota, stand_in, day).map(who => rota.people[who].profile.name)
  if names.is_empty() { return shortage }
  "{shortage} The leave that's approved for {locale.list(names)} that day would stay."
}

pub view BookingSection() {
  live all = extra_days.list(desk.plan.rota)
  live table = data_table.table(@all, extra => "{extra.who} {extra.day}", columns, is_paged: false)

  <section class="card stack extra-days">
    <h2>"Extra days"</h2>
    <p class="muted">
      "Someone who's booked for a date outside their pattern counts as in. No balance changes."
    </p>
    <BookingForm/>
    if not @all.is_empty() {
      <data_table.Table table={@table} label="Extra days">
        view cell(extra, field) {
          match field {
            "date" => "{words.in_full(extra.day)}"
            "is_needed" => if extra.is_needed {
              <span class="badge warning">"Needed"</span>
            } else {
              <span class="badge muted">"Not needed"</span>
            }
            "actions" => <button
              class="small"
              aria-label="Cancel {extra.name}'s extra day on {words.with_year(extra.day)}"
              on.click={
                if event.click_count < 2 {
                  cancel(desk.handle(:booking(extra.day), extra.who), extra.day)
                }
              }
            >
              "Cancel"
            </button>
            else => "{@table.cell_text(extra, field)}"
          }
        }
      </data_table.Table>
    }
  </section>
}

view BookingForm() {
  var who: Handle? = none
  var date: time.Date? = none
  live refusal: Text? = explain_refusal(@who, @date)

  fn save() {
    (some(person), some(day)) = copy (@who, @date?.day_number()) else return

    // If another tab has just ruled the booking out, the date stays so that the reason shows.
    if book_extra_day(person, day) { @date = none }
  }

  <form on.submit={save()}>
    <PersonField label="Who will work" chosen={edit @who}/>
    <DateField label="Extra day" date={edit @date}/>
    <button disabled={@who is none or @date is none or @refusal is not none}>"Book"</button>
  </form>
  if @refusal is some(reason) { <small class="danger" role="alert">{reason}</small> }
}

fn explain_refusal(who: Handle?, date: time.Date?) -> Text? {
  shown = try who
  member = desk.person_of(shown) else return shown.gone_message()
  day = (try date).day_number()
  (name, when) = (member.profile.name, words.with_weekday(day))
  match try member.objection_to(day, desk.plan.rota.closed) {
    :closed => "{when} is a closed day."
    :on_leave => "{when} is within {name}'s approved leave."
    :usual_day => "{name} already works on {words.weekday_names[weekday(day)]}s."
    :booked_already => "{name} is already booked for {when}."
  }
}
