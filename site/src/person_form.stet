// The dialog for adding a person, or changing their profile.
import time
import unicode
import widgets/combobox { MultiSelect, Option }
import widgets/dialog
import ./date_field { DateField }
import ./desk
import ./field_merge { merge }
import ./gone_alert { GoneAlert }
import ./marks { Handle }
import ./person { Allowance, Profile }
import ./words

fn is_same_name(a: Str, b: Str) -> Bool { unicode.name_key(a) == unicode.name_key(b) }

// Someone whose skill is typed as "nurse" has to count toward the cover for "Nurse".
fn respell(entered: [Text], known: [Text]) -> List<Text> {
  var skills = List<Text>()
  for name in entered {
    skill = known.first_where(other => is_same_name(other, name)) else name
    if not skills.any(other => is_same_name(other, skill)) { skills.push(skill) }
  }

  skills
}

fn as_options(skills: [Text]) -> List<Option> {
  skills.map(skill => Option { value: skill, label: skill })
}

fn merge_profile(opened: Profile, typed: Profile, latest: Profile) -> Profile {
  claim if latest == opened { result == typed }
  claim if typed == opened { result == latest }

  Profile {
    name: merge(opened.name, typed.name, latest.name),
    pattern: merge(opened.pattern, typed.pattern, latest.pattern),
    skills: merge(opened.skills, typed.skills, latest.skills),
    allowance: merge(opened.allowance, typed.allowance, latest.allowance),
    last_refused: merge(opened.last_refused, typed.last_refused, latest.last_refused),
  }
}

// `who` is none for a new person.
pub view PersonForm(who: Handle?, saved: Profile, on.close) {
  var opened = saved
  var name = saved.name
  var pattern = saved.pattern
  var skills = saved.skills
  var allowance: Allowance? = saved.allowance
  var last_refused: time.Date? = saved.last_refused.map(words.date_of)

  // A refusal may have been recorded while the clock was ahead.
  var latest_refusal = words.date_of(max(desk.today(), saved.last_refused else desk.today()))

  live is_name_taken = desk.plan.rota.people.any(
    (other, member) => other != who?.number and is_same_name(member.profile.name, @name)
  )

  fn save() {
    profile = Profile {
      name: unicode.trim(@name),
      pattern: @pattern,
      skills: @skills,
      allowance: @allowance else return,
      last_refused: @last_refused?.day_number(),
    }

    if who is some(shown) {
      was = copy @opened
      answer = desk.change_shown(shown, "Saved {profile.name}.", (plan, number) => {
        plan.set_profile(number, merge_profile(was, profile, plan.rota.people[number].profile))
      })

      if answer is none { return }
    } else {
      desk.change("Added {profile.name}.", plan => plan.add_person(profile))
    }

    on.close()
  }

  title = if who is none { "New person" } else { "Edit person" }

  <dialog.AlertDialog aria-label={title} on.close={on.close()}>
    <form on.submit={save()}>
      <h2>{title}</h2>
      <label>"Name" <input required value={edit @name}/></label>
      if @is_name_taken {
        <small class="danger" role="alert">"Someone already has that name."</small>
      }
      <fieldset>
        <legend>"Works on"</legend>
        <div class="week">
          for index in 0..7 {
            <label>
              <input type="checkbox" checked={edit @pattern[index]}/>{words.short_weekday(index)}
            </label>
          }
        </div>
      </fieldset>
      <SkillsField skills={edit @skills}/>
      <div class="pair">
        <label>
          "Starting balance"
          <input
            required
            inputmode="numeric"
            aria-label="Starting balance"
            value={edit @allowance}
          />
          <small>"In days, before any leave that you approve here."</small>
        </label>
        <DateField
          label="Last refused (optional)"
          latest={@latest_refusal}
          date={edit @last_refused}
        />
      </div>
      <GoneAlert shown={who}/>
      <footer>
        <button type="button" on.click={on.close()}>"Cancel"</button>
        <button class="primary" disabled={unicode.trim(@name).is_empty() or @is_name_taken}>
          "Save"
        </button>
      </footer>
    </form>
  </dialog.AlertDialog>
}

// A MultiSelect leaves out a row whose value is already chosen, and no skill begins with this.
const typed_prefix = "\n"

// A skill that has a comma in it is typed in double quotes.
fn unquote(text: Str) -> Text { text.strip_prefix(`"`)?.strip_suffix(`"`) else text }

// Enter takes the first row of a MultiSelect's list, unless an arrow has been pressed. So that row
// is always whatever has been typed, and the team's skills come after it.
view SkillsField(edit skills: List<Text>) {
  var typed = ""
  live known = desk.plan.rota.skills()
  live as_typed = Option {
    value: "{typed_prefix}{@typed}",
    label: if @typed.is_empty() { "Type a skill, or choose one" } else { "Add “{@typed}”" },
  }

  fn choose(chosen: [Option]) {
    entered = chosen.map(option => "{option.value.strip_prefix(typed_prefix) else option.value}")
    @skills = respell(entered.filter(name => not name.is_empty()), @known)
  }

  <div class="stack skills">
    <label for="skills">"Skills"</label>
    <MultiSelect
      id="skills"
      placeholder="Type one, and press Enter"
      allows_custom={true}
      chosen={as_options(@skills)}
      options={[@as_typed] + as_options(@known)}
      on.search={@typed = unquote(unicode.trim(value))}
      on.change={choose(value)}
    />
  </div>
}
