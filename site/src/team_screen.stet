// The people, with their working patterns, skills and balances.
import avatar { Avatar }
import fields
import icons { Icon }
import time
import extra/data_table
import widgets/dialog
import ./desk
import ./marks { Handle }
import ./person { Person, Profile }
import ./person_form { PersonForm }
import ./plan { Plan }
import ./queue
import ./words

data Line { who: Int, name: Text, taken: Int, left: Int, refused: time.Date? }
Line is fields.Fields

const columns = [
  data_table.column("name", "Person", cell_class: "wrap"),
  data_table.column("pattern", "Works", width: 192, has_data: false),
  data_table.column("skills", "Skills", cell_class: "wrap", has_data: false),
  data_table.column("taken", "Days approved", width: 144),
  data_table.column("left", "Days left"),
  data_table.column("refused", "Last refused", width: 168),
  data_table.actions_column("Actions", width: 96),
]

fn line_for(plan: Plan, who: Int, member: Person) -> Line {
  claim result.taken == member.days_taken(plan.rota.closed).size
  claim result.taken + result.left == member.profile.allowance

  Line {
    who,
    name: member.profile.name,
    taken: member.days_taken(plan.rota.closed).size,
    left: member.balance(plan.rota.closed),
    refused: queue.last_refusal(plan, who).map(refusal => words.date_of(refusal.day)),
  }
}

action remove(shown: Handle) {
  skip if running

  var detail = "Their requests and their approved leave are removed too."
  if desk.person_of(shown) is some(member) and not member.extra_days.is_empty() {
    detail += " So are their extra days."
  }

  if await dialog.confirm(
    "Remove {shown.name}?",
    detail: detail,
    accept: "Remove",
    is_destructive: true,
  ) {
    desk.change_shown(shown, "Removed {shown.name}.", (plan, who) => plan.remove_person(who))
  }
}

pub view TeamScreen() {
  var is_adding = false
  var editing: (Handle, Profile)? = none
  live lines = desk.plan.rota.people.map((who, member) => line_for(desk.plan, who, member))
  live table = data_table.table(@lines, line => "{line.who}", columns, is_paged: false)

  <div class="stack">
    <header class="row">
      <hgroup>
        <h1>"Team"</h1>
        <p>"Only the days that someone would have worked come off their balance."</p>
      </hgroup>
      <button class="primary" on.click={@is_adding = true}>
        <Icon name={icons.plus}/>"Add person"
      </button>
    </header>
    <div class="card">
      <data_table.Table
        table={@table}
        label="Team"
        empty="There's nobody here yet. Add your first person."
      >
        view cell(line, field) {
          profile = desk.plan.rota.people.get(line.who)?.profile else return
          match field {
            "name" => <span class="person">
              <Avatar name={line.name} aria-hidden="true"/><strong>{line.name}</strong>
            </span>
            "pattern" => if profile.is_temp() {
              <span class="badge temp">"Temp"</span>
            } else {
              <Pattern pattern={profile.pattern}/>
            }
            "skills" => for skill in profile.skills { <span class="badge">{skill}</span> " " }
            "refused" => if line.refused is some(date) {
              "{words.with_year(date.day_number())}"
            } else {
              <span class="muted">"Never"</span>
            }
            "actions" => <div class="row row-buttons">
              <button
                class="ghost icon small"
                aria-label="Edit {line.name}"
                data-tip="Edit"
                on.click={@editing = (desk.handle(:person, line.who), profile)}
              >
                <Icon name={icons.pencil}/>
              </button>
              <button
                class="ghost icon small"
                aria-label="Remove {line.name}"
                data-tip="Remove"
                on.click={remove(desk.handle(:person, line.who))}
              >
                <Icon name={icons.trash_2}/>
              </button>
            </div>
            else => "{@table.cell_text(line, field)}"
          }
        }
      </data_table.Table>
    </div>
    if @is_adding {
      <PersonForm who={none} saved={Profile { name: "" }} on.close={@is_adding = false}/>
    }
    if @editing is some((who, profile)) {
      <PersonForm who={who} saved={profile} on.close={@editing = none}/>
    }
  </div>
}

view Pattern(pattern: [Bool; 7]) {
  worked = [0, 1, 2, 3, 4, 5, 6].filter(index => pattern[index]).map(words.short_weekday)

  <span class="pattern" role="img" aria-label={worked.join(", ")}>
    for index, name in words.weekday_names key index {
      <span class.works={pattern[index]}>{name.first_bytes(1)}</span>
    }
  </span>
}
