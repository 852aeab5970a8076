// Plays random sessions, and compares the rules with a slow model. The model works from the
// requests' statuses and real dates, and shares no logic with the rules.
import time
import ./absences
import ./days { Day, Span, Weekday }
import ./fixtures { monday, shop_plan, span }
import ./impact
import ./margin
import ./plan { Plan }

type Who = Int where 1 <= it <= 4
type Offset = Int where 0 <= it < 10

type Step =
  | ask(Who, Offset, Offset)
  | approve(u8)
  | shorten(u8)
  | decline(u8)
  | withdraw(u8)
  | close(Offset)
  | set_minimum(Bool, Weekday, Who)
  | toggle(Who, Weekday)

// Some leave, as a person and a span.
type Leave = (Int, Span)

fn approved(plan: Plan) -> List<Leave> {
  plan.requests.values().filter_map(request => if request.status is :approved(given) {
    (request.who, given)
  } else {
    none
  })
}

fn weekday_of(day: Day) -> Int { time.Date.from_day_number(day).weekday() - 1 }

fn works(plan: Plan, who: Int, day: Day) -> Bool {
  plan.rota.people[who].profile.pattern[weekday_of(day)] and not plan.rota.closed.has(day)
}

fn is_off(leave: [Leave], who: Int, day: Day) -> Bool {
  leave.any(((taker, given)) => taker == who and given.first <= day <= given.last)
}

fn days_used(plan: Plan, leave: [Leave], who: Int) -> Int {
  List
    .filled_by(10, i => monday + i)
    .count(day => works(plan, who, day) and is_off(leave, who, day))
}

// The fewest people to spare, in any cover that would lose someone to this leave.
fn least_spare(plan: Plan, who: Int, asked: Span) -> Int? {
  var spares = List<Int>()
  for day in asked.first..=asked.last {
    for need in plan.rota.needs {
      able = plan.rota.people.keys().filter(id => {
        skills = plan.rota.people[id].profile.skills
        has_skill = need.skill.map(skill => skills.has(skill)) else true
        has_skill and works(plan, id, day) and not is_off(approved(plan), id, day)
      })

      minimum = need.minimum[weekday_of(day)]
      if minimum > 0 and able.has(who) { spares.push(able.size - 1 - minimum) }
    }
  }

  spares.min()
}

// The working days that this leave would give, or none if it isn't allowed.
fn days_given(plan: Plan, who: Int, asked: Span) -> Int? {
  before = days_used(plan, approved(plan), who)
  after = days_used(plan, approved(plan) + [(who, asked)], who)
  if after > before and after > plan.rota.people[who].profile.allowance { return none }
  if (least_spare(plan, who, asked) else 0) < 0 { return none }
  after - before
}

fn most_days(plan: Plan, who: Int, asked: Span) -> Int {
  var most = 0
  for first in asked.first..=asked.last {
    for last in first..=asked.last {
      most = max(most, days_given(plan, who, Span { first, last }) else 0)
    }
  }

  most
}

// Each time away, as its first and last days, the day back and the days missed.
fn times_away(plan: Plan, who: Int) -> List<(Day, Day, Day, Int)> {
  var found = List<(Day, Day, Day, Int)>(), missed = List<Day>()
  for day in monday..monday + 21 {
    if not works(plan, who, day) { continue }
    if is_off(approved(plan), who, day) {
      missed.push(day)
    } else if missed.last() is some(last) {
      found.push((missed[0], last, day, missed.size))
      missed.clear()
    }
  }

  found
}

fn play(edit plan: Plan, step: Step) {
  ids = plan.requests.keys()
  match step {
    :ask(who, from, to) => plan.add_request(who, span(min(from, to), max(from, to)))
    :approve(pick) | :shorten(pick) => {
      id = ids[Int(pick) % ids.size]
      asked = plan.requests[id].asked
      last = if step is :shorten(_) { (asked.first + asked.last) / 2 } else { asked.last }
      _ = plan.approve(id, Span { first: asked.first, last })
    }
    :decline(pick) => plan.decline(ids[Int(pick) % ids.size], monday)
    :withdraw(pick) => plan.withdraw(ids[Int(pick) % ids.size])
    :close(offset) => plan.set_closed(monday + offset, true)
    :set_minimum(is_keys, day, count) =>
      plan.set_minimum(if is_keys { "Keys" } else { none }, day, count - 1)
    :toggle(who, day) => {
      var profile = copy plan.rota.people[who].profile
      profile.pattern[day] = not profile.pattern[day]
      plan.set_profile(who, profile)
    }
  }
}

test "the rules agree with the model after any session" (steps: List<Step>) {
  var plan = shop_plan()
  for who in 1..=4 { plan.add_request(who, span(who, 2 * who)) }
  for step in steps { play(edit plan, step) }

  for _, request in plan.requests {
    (who, asked, member) = (request.who, request.asked, plan.asker(request))
    used = days_used(plan, approved(plan), who)
    expect member.balance(plan.rota.closed) == member.profile.allowance - used
    listed = absences.list(plan.rota).filter(it => it.who == who)
    expect listed.sum(it => it.days) == used
    expect listed.map(it => (it.first, it.last, it.back, it.days)) == times_away(plan, who)
    expect plan.rota.fits(who, asked) == (days_given(plan, who, asked) is not none)
    expect impact.days_on_offer(plan.rota, request) == most_days(plan, who, asked)
    expect margin.thinnest(plan.rota, member, asked)?.spare() == least_spare(plan, who, asked)
  }
}
