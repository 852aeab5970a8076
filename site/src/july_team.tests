// A team with part-timers and a temp, which the tests of extra days share.
import ./days { Day, Span }
import ./fixtures { monday }
import ./person { Profile }
import ./plan { Plan }
import ./rota { Need }

pub const ann = 1
pub const bo = 2
pub const cy = 3
pub const tess = 4
pub const di = 5
pub const ed = 6

// July 5 is a Monday.
pub fn july(date: Int) -> Day { monday + date - 5 }

pub fn dates(first: Int, last: Int) -> Span { Span { first: july(first), last: july(last) } }

// Ann, Bo and Cy work Monday to Friday, Tess is a temp, and Di and Ed work Monday to Wednesday. All
// but Cy and Ed have keys. On weekdays two have to be in, and one with keys.
pub fn team() -> Plan {
  var plan = Plan.empty()
  for name in ["Ann", "Bo", "Cy", "Tess", "Di", "Ed"] {
    days_a_week = match name {
      "Tess" => 0
      "Di" | "Ed" => 3
      else => 5
    }

    var profile = Profile { name, allowance: 25 }
    for weekday in 0..7 { profile.pattern[weekday] = weekday < days_a_week }
    if name is not "Cy" | "Ed" { profile.skills.push("Keys") }
    plan.add_person(profile)
  }

  plan.set_needs([
    Need { skill: none, minimum: [2, 2, 2, 2, 2, 0, 0] },
    Need { skill: "Keys", minimum: [1, 1, 1, 1, 1, 0, 0] },
  ])

  plan
}

pub fn call_in(edit plan: Plan, who: Int, date: Int) {
  if not plan.book_extra_day(who, july(date)) { panic("that booking is refused") }
}
