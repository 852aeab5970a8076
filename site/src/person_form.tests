import test_tabs { BrowserTab, css, open_tab, role }

with test_tabs

fn begin_adding(tab: BrowserTab, name: Str) {
  tab.click("Add person")
  tab.type("Name", name)
}

fn enter_skill(tab: BrowserTab, typed: Str) {
  tab.type("Skills", typed)
  tab.press("enter")
}

// The skills of whoever was added last.
fn saved_skills(tab: BrowserTab) -> List<Text> {
  last = tab.texts(css("tbody tr")).size
  tab.texts(css("tbody tr[aria-rowindex='{last + 1}'] .badge"))
}

test "Enter adds the skill that was typed, and a click the one that was clicked" {
  set_time_limit(120s)
  tab = open_tab("/")
  tab.resize(1280, 1400)
  tab.click("Team")
  begin_adding(tab, "Zoe")
  for typed in ["nurse", "Dental"] { enter_skill(tab, typed) }
  tab.click("Save")
  expect saved_skills(tab) == ["Nurse", "Dental"]

  begin_adding(tab, "Yan")
  enter_skill(tab, "Nur")
  tab.click("Save")
  expect saved_skills(tab) == ["Nur"]

  begin_adding(tab, "Xi")
  tab.click("Skills")
  tab.click(role(:option, "Surgery"))
  tab.click("Save")
  expect saved_skills(tab) == ["Surgery"]
}
