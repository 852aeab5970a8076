// A small team that the tests of the rules share.
import ./days { Span }
import ./person { Person, Profile }
import ./plan { Plan }
import ./rota { Need, Rota }

// This is July 5, 2027.
pub const monday = 21_004

pub const ann = 1
pub const bo = 2
pub const cy = 3
pub const di = 4

// The days are counted from `monday`.
pub fn span(first: Int, last: Int) -> Span { Span { first: monday + first, last: monday + last } }

// Two people are needed on weekdays and three on Wednesday, always with someone who has keys. Ann
// and Bo have keys, Cy has only three days of leave, and Di doesn't work on Monday or Friday.
pub fn shop() -> Rota {
  var people = Map<Int, Person>()
  people[ann] = Person { profile: Profile { name: "Ann", skills: ["Keys"] } }
  people[bo] = Person { profile: Profile { name: "Bo", skills: ["Keys"] } }
  people[cy] = Person { profile: Profile { name: "Cy", allowance: 3 } }
  midweek = [false, true, true, true, false, false, false]
  people[di] = Person { profile: Profile { name: "Di", pattern: midweek } }
  anyone = Need { skill: none, minimum: [2, 2, 3, 2, 2, 0, 0] }
  keys = Need { skill: "Keys", minimum: [1, 1, 1, 1, 1, 0, 0] }
  Rota { people, needs: [anyone, keys] }
}

// The shop, with no requests yet.
pub fn shop_plan() -> Plan {
  var plan = Plan.empty()
  for _, member in shop().people { plan.add_person(member.profile) }
  plan.set_needs(shop().needs)
  plan
}

// Ann, Bo and Cy work Monday to Friday and have 25 days each, and two of them have to be in.
pub fn trio() -> Plan {
  var plan = Plan.empty()
  for name in ["Ann", "Bo", "Cy"] { plan.add_person(Profile { name, allowance: 25 }) }
  plan.set_needs([Need { skill: none, minimum: [2, 2, 2, 2, 2, 0, 0] }])
  plan
}

// Adds a request and approves all of it.
pub fn book(edit plan: Plan, who: Int, asked: Span) -> ignorable Int {
  id = plan.add_request(who, asked)
  if not plan.approve(id, asked, monday) { panic("that leave doesn't fit") }
  id
}
