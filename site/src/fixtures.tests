// The people, dates and plans that the tests share. Each person has the same number in every plan.
import time
import ./days { Day, Span }
import ./person { Profile }
import ./plan { Plan }
import ./rota { Need }

pub const ann = 1
pub const bo = 2
pub const cy = 3
pub const tess = 4
pub const di = 5
pub const ed = 6

pub fn day_of(month: Int, date: Int, year: Int = 2027) -> Day {
  time.Date { year, month, day: date }.day_number()
}

// A test's clock starts on this day, which is a Monday.
pub const today = day_of(3, 1)

// Most leave is in July, whose 5th is a Monday.
pub fn july(date: Int) -> Day { day_of(7, date) }

pub fn dates(first: Int, last: Int, month: Int = 7, year: Int = 2027) -> Span {
  Span { first: day_of(month, first, year: year), last: day_of(month, last, year: year) }
}

// The longest request that there can be.
pub const whole_year = Span { first: july(5), last: day_of(7, 4, year: 2028) }

// The nth of many requests, which begin within 90 days of July 5 and last for up to 15.
pub fn scattered(n: Int) -> Span {
  first = july(5) + n * 37 % 90
  Span { first, last: first + n % 15 }
}

// Ann, Bo and Cy work Monday to Friday, Tess is a temp, and Di and Ed work Monday to Wednesday. All
// but Cy and Ed have keys. On weekdays two have to be in, and one with keys.
pub fn team() -> Plan {
  var plan = Plan.empty()
  for name in ["Ann", "Bo", "Cy", "Tess", "Di", "Ed"] {
    days_a_week = match name {
      "Tess" => 0
      "Di" | "Ed" => 3
      else => 5
    }

    var profile = Profile { name, allowance: 25 }
    for weekday in 0..7 { profile.pattern[weekday] = weekday < days_a_week }
    if name is not "Cy" | "Ed" { profile.skills.push("Keys") }
    plan.add_person(profile)
  }

  plan.set_needs([
    Need { skill: none, minimum: [2, 2, 2, 2, 2, 0, 0] },
    Need { skill: "Keys", minimum: [1, 1, 1, 1, 1, 0, 0] },
  ])

  plan
}

// Ann, Bo and Cy work Monday to Friday and have 25 days each, and two of them have to be in.
pub fn trio() -> Plan {
  var plan = Plan.empty()
  for name in ["Ann", "Bo", "Cy"] { plan.add_person(Profile { name, allowance: 25 }) }
  plan.set_needs([Need { skill: none, minimum: [2, 2, 2, 2, 2, 0, 0] }])
  plan
}

// The team with less room. Tess and Ed have left, Wednesday needs three, and only Ann and Bo have
// keys. Di works Tuesday to Thursday. Cy has three days of leave, and the others have twenty.
pub fn shop() -> Plan {
  var plan = team()
  for who in [tess, ed] { plan.remove_person(who) }
  plan.set_profile(ann, Profile { name: "Ann", skills: ["Keys"] })
  plan.set_profile(bo, Profile { name: "Bo", skills: ["Keys"] })
  plan.set_profile(cy, Profile { name: "Cy", allowance: 3 })
  midweek = [false, true, true, true, false, false, false]
  plan.set_profile(di, Profile { name: "Di", pattern: midweek })
  plan.set_minimum(none, 2, 3)
  plan
}

// Ann asks for 5–9 July, Bo for 8–13 July, Di for 7 July and Cy for 19–23 July.
pub fn busy_shop() -> Plan {
  var plan = shop()
  plan.add_request(ann, dates(5, 9), note: "Seaside")
  plan.add_request(bo, dates(8, 13))
  plan.add_request(di, dates(7, 7))
  plan.add_request(cy, dates(19, 23))
  plan
}

// Adds a request and approves all of it.
pub fn give_leave(edit plan: Plan, who: Int, asked: Span) -> ignorable Int {
  id = plan.add_request(who, asked)
  if not plan.approve(id, asked, july(5)) { panic("that leave doesn't fit") }
  id
}

pub fn add_booking(edit plan: Plan, who: Int, day: Day) {
  if not plan.book_extra_day(who, day) { panic("that booking is refused") }
}
