// The dialog for adding a person, or changing their profile.
import time
import unicode
import widgets/combobox { MultiSelect, Option }
import widgets/dialog
import ./date_field { DateField }
import ./desk
import ./edits { merge }
import ./person { Allowance, Profile }
import ./words

fn is_same_name(a: Str, b: Str) -> Bool { unicode.name_key(a) == unicode.name_key(b) }

// Someone whose skill is typed as "nurse" has to count toward the cover for "Nurse".
fn respell(typed: [Option], known: [Text]) -> List<Text> {
  var skills = List<Text>()
  for option in typed {
    skill = known.first_where(other => is_same_name(other, option.value)) else option.value
    if not skills.any(other => is_same_name(other, skill)) { skills.push(skill) }
  }

  skills
}

fn as_options(skills: [Text]) -> List<Option> {
  skills.map(skill => Option { value: skill, label: skill })
}

fn merge_profile(opened: Profile, typed: Profile, latest: Profile) -> Profile {
  claim if latest == opened { result == typed }
  claim if typed == opened { result == latest }

  Profile {
    name: merge(opened.name, typed.name, latest.name),
    pattern: merge(opened.pattern, typed.pattern, latest.pattern),
    skills: merge(opened.skills, typed.skills, latest.skills),
    allowance: merge(opened.allowance, typed.allowance, latest.allowance),
    last_refused: merge(opened.last_refused, typed.last_refused, latest.last_refused),
  }
}

// `who` is none for a new person.
pub view PersonForm(who: Int?, saved: Profile, on.close) {
  var opened = saved
  var name = saved.name
  var pattern = saved.pattern
  var skills = saved.skills
  var allowance: Allowance? = saved.allowance
  var last_refused: time.Date? = saved.last_refused.map(words.date_of)

  // A refusal may have been recorded while the clock was ahead.
  var latest_refusal = words.date_of(max(desk.today(), saved.last_refused else desk.today()))

  live is_name_taken = desk.plan.rota.people.any(
    (other, member) => other != who and is_same_name(member.profile.name, @name)
  )

  fn save() {
    profile = Profile {
      name: unicode.trim(@name),
      pattern: @pattern,
      skills: @skills,
      allowance: @allowance else return,
      last_refused: @last_refused?.day_number(),
    }

    if who is some(id) {
      was = copy @opened
      desk.change("Saved {profile.name}.", plan => {
        latest = plan.rota.people.get(id)?.profile else return
        plan.set_profile(id, merge_profile(was, profile, latest))
      })
    } else {
      desk.change("Added {profile.name}.", plan => plan.add_person(profile))
    }

    on.close()
  }

  title = if who is none { "New person" } else { "Edit person" }

  <dialog.AlertDialog aria-label={title} on.close={on.close()}>
    <form on.submit={save()}>
      <h2>{title}</h2>
      <label>"Name" <input required value={edit @name}/></label>
      if @is_name_taken {
        <small class="danger" role="alert">"Someone already has that name."</small>
      }
      <fieldset>
        <legend>"Works on"</legend>
        <div class="week">
          for index in 0..7 {
            <label>
              <input type="checkbox" checked={edit @pattern[index]}/>{words.short_weekday(index)}
            </label>
          }
        </div>
      </fieldset>
      <div class="stack skills">
        <label for="skills">"Skills"</label>
        <MultiSelect
          id="skills"
          placeholder="Type one, and press Enter"
          allows_custom={true}
          chosen={as_options(@skills)}
          options={as_options(desk.plan.rota.skills())}
          on.change={@skills = respell(value, desk.plan.rota.skills())}
        />
      </div>
      <div class="pair">
        <label>
          "Starting balance"
          <input
            required
            inputmode="numeric"
            aria-label="Starting balance"
            value={edit @allowance}
          />
          <small>"In days, before any leave that you approve here."</small>
        </label>
        <DateField
          label="Last refused (optional)"
          latest={@latest_refusal}
          date={edit @last_refused}
        />
      </div>
      <footer>
        <button type="button" on.click={on.close()}>"Cancel"</button>
        <button class="primary" disabled={unicode.trim(@name).is_empty() or @is_name_taken}>
          "Save"
        </button>
      </footer>
    </form>
  </dialog.AlertDialog>
}
