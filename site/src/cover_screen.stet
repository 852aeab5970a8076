// The minimum cover for each weekday, the extra days, and the days when the workplace is closed.
import fields
import icons { Icon }
import time
import extra/data_table
import ./booking_section { BookingSection }
import ./clicks { is_first_click }
import ./date_field { DateField }
import ./days { Day, Weekday }
import ./desk
import ./rota { Headcount }
import ./words

data Line { skill: Text? }
Line is fields.Fields

const columns = [data_table.column("skill", "Cover", sortable: false, cell_class: "wrap")]
  + words.weekday_names.map(name => data_table.column(name, name, width: 140, has_data: false))

pub view CoverScreen() {
  live lines = [Line { skill: none }] + desk.plan.rota.skills().map(skill => Line { skill })
  live table = data_table.table(@lines, line => line.skill else "", columns, is_paged: false)

  <div class="stack">
    <header>
      <hgroup>
        <h1>"Minimum cover"</h1>
        <p>
          "The fewest people who have to be in. Someone with several skills counts toward each."
        </p>
      </hgroup>
    </header>
    <div class="card">
      <data_table.Table table={@table} label="Minimum cover" cards={false} class="pin-first">
        view cell(line, field) {
          if words.weekday_names.find(field) is some(weekday) {
            <Minimum skill={line.skill} weekday={weekday}/>
          } else {
            <strong>{words.cover(line.skill)}</strong>
          }
        }
      </data_table.Table>
    </div>
    <BookingSection/>
    <ClosedDays/>
  </div>
}

view Minimum(skill: Text?, weekday: Weekday) {
  fn save(count: Headcount) {
    (kind, day) = (copy skill, weekday)
    done = "{words.cover(kind)} cover on {words.weekday_names[day]}s is now {count}."
    desk.change(done, plan => plan.set_minimum(kind, day, count))
  }

  need = desk.plan.rota.need_for(skill)
  minimum = need.minimum[weekday]
  usual = desk.plan.rota.people.count(
    (_, member) => need.counts(member) and member.profile.pattern[weekday]
  )

  <span class="minimum">
    <input
      type="number"
      min="0"
      aria-label="{words.cover(skill)} on {words.weekday_names[weekday]}"
      value={minimum}
      on.change={save(value)}
    />
    <small
      class={
        if minimum > usual {
          "danger"
        } else if minimum == usual and usual > 0 {
          "warning"
        } else {
          "muted"
        }
      }
    >
      if minimum > usual {
        "only {usual}"
      } else if minimum == usual and usual > 0 {
        "all {usual}"
      } else {
        "of {usual}"
      }
    </small>
  </span>
}

view ClosedDays() {
  var date: time.Date? = none

  fn add() {
    day = @date?.day_number() else return
    desk.change("Closed on {words.with_year(day)}.", plan => plan.set_closed(day, true))
    @date = none
  }

  <section class="card stack">
    <h2>"Closed days"</h2>
    <p class="muted">
      "On a public holiday or a shutdown, no cover is needed and leave costs nothing."
    </p>
    <form class="closing" on.submit={add()}>
      <DateField label="Date" required date={edit @date}/>
      <button>"Add closed day"</button>
    </form>
    <div class="row">
      for day in desk.plan.rota.closed.sorted() {
        <button
          class="small closed"
          aria-label="Remove {words.with_year(day)}"
          on.click={if is_first_click(event) { open_on(day) }}
        >
          {words.with_year(day)}<Icon name={icons.x}/>
        </button>
      }
    </div>
  </section>
}

fn open_on(day: Day) {
  desk.change("Open on {words.with_year(day)}.", plan => plan.set_closed(day, false))
}
