import test_tabs { BrowserTab, css, open_tab, role }
import ./page_steps { open_with }
import ./person { Profile }
import ./plan { Plan }

with test_tabs

fn begin_adding(tab: BrowserTab, name: Str) {
  tab.click("Add person")
  tab.type("Name", name)
}

fn enter_skill(tab: BrowserTab, typed: Str) {
  tab.type("Skills", typed)
  tab.press("enter")
}

// The skills of whoever was added last.
fn saved_skills(tab: BrowserTab) -> List<Text> {
  last = tab.texts(css("tbody tr")).size
  tab.texts(css("tbody tr[aria-rowindex='{last + 1}'] .badge"))
}

test "Enter adds the skill that was typed, and a click the one that was clicked" {
  set_time_limit(120s)
  tab = open_tab("/")
  tab.resize(1280, 1400)
  tab.click("Team")
  begin_adding(tab, "Zoe")
  for typed in ["nurse", "Dental"] { enter_skill(tab, typed) }
  tab.click("Save")
  expect saved_skills(tab) == ["Nurse", "Dental"]

  begin_adding(tab, "Yan")
  enter_skill(tab, "Nur")
  tab.click("Save")
  expect saved_skills(tab) == ["Nur"]

  begin_adding(tab, "Xi")
  tab.click("Skills")
  tab.click(role(:option, "Surgery"))
  tab.click("Save")
  expect saved_skills(tab) == ["Surgery"]
}

const team_skills: List<Text> = ["Vet", "Surgery", "Nurse", "Front desk"]

table Word | typed: Str   | meant: Str {
  known    | "Front desk" | "Front desk"
  capitals | "nURSE"      | "Nurse"
  start    | "Sur"        | "Sur"
  longer   | "Vet nurse"  | "Vet nurse"
  new      | "Dental"     | "Dental"
  quoted   | `"Lab, day"` | "Lab, day"
}

fn offered_skills(tab: BrowserTab) -> List<Text> {
  tab.texts(role(:option)).filter(row => team_skills.has(row))
}

type Gesture =
  | enter
  | enter_while_pointing
  | enter_after_arrow
  | enter_nothing
  | click
  | click_after_typing
  | arrows

// Returns the skill that the gesture asks for. A pick takes the second that's offered.
fn Gesture.make(self, tab: BrowserTab, word: Word) -> Text? {
  if self is :enter_after_arrow {
    for _ in 0..2 { tab.press_in("Skills", "down") }
  }

  if self is :enter_nothing | :click | :arrows {
    tab.click("Skills")
  } else {
    tab.type("Skills", word.typed)
  }

  second = copy offered_skills(tab)[1]
  match self {
    :enter_while_pointing => tab.hover(role(:option, second))
    :click | :click_after_typing => {
      tab.click(role(:option, second))
      return second
    }
    :arrows => for _ in 0..2 { tab.press("down") }
    else => {}
  }

  tab.press("enter")
  match self {
    :enter_nothing => none
    :arrows => second
    else => word.meant
  }
}

test "after any two gestures, a person has just the skills that were typed or picked" {
  set_time_limit(5m)
  var plan = Plan.empty()
  plan.add_person(Profile { name: "Ann", skills: team_skills })
  tab = open_with(plan)
  tab.resize(1280, 1400)
  tab.click("Team")
  first = each(Gesture.all)
  for at, second in Gesture.all {
    begin_adding(tab, "Person {at}")
    var wanted = List<Text>()
    for (gesture, turn) in [(first, at), (second, at + Int(first) + 1)] {
      if gesture.make(tab, Word.all[turn % Word.all.size]) is some(skill) {
        wanted.push_unique(skill)
      }
    }

    tab.click("Save")
    expect saved_skills(tab) == wanted
  }
}
