// Plays random sessions, and compares the rules with a slow model. The model works from the
// requests' statuses and real dates, and shares no logic with the rules.
import json
import time
import ./absences
import ./days { Day, Span, Weekday }
import ./extra_days
import ./fixtures { ann, bo, cy, di, july, shop }
import ./impact
import ./margin
import ./offer { Offer, best_offer }
import ./person { Profile }
import ./plan { Plan }
import ./queue { last_refusal }
import ./replies
import ./stand_ins
import ./words

// The people of the shop.
table Who | number: Int {
  ann     | fixtures.ann
  bo      | fixtures.bo
  cy      | fixtures.cy
  di      | fixtures.di
}

type Minimum = Int where 0 <= it < 4

// A session has ten days, which are counted from this one.
const start = july(5)

pub type Offset = Int where 0 <= it < 10

pub fn between(from: Offset, to: Offset) -> Span {
  Span { first: start + min(from, to), last: start + max(from, to) }
}

type Step =
  | ask(Who, Offset, Offset)
  | approve(u8)
  | shorten(u8)
  | decline(u8)
  | withdraw(u8)
  | reopen(u8)
  | amend(u8, Offset, Offset)
  | change(u8, Offset, Offset)
  | delete(u8)
  | close(Offset)
  | open(Offset)
  | set_allowance(Who, Offset)
  | set_last_refused(Who, Offset?)
  | set_minimum(Bool, Weekday, Minimum)
  | toggle(Who, Weekday)
  | book(Who, Offset)
  | book_everyone(Offset)
  | cancel(Who, Offset)

// Some leave, as a person and a span.
type Leave = (Int, Span)

fn approved(plan: Plan) -> List<Leave> {
  plan.requests.values().filter_map(request => if request.status is :approved(given) {
    (request.who, given)
  } else {
    none
  })
}

fn weekday_of(day: Day) -> Int { time.Date.from_day_number(day).weekday() - 1 }

fn works(plan: Plan, who: Int, day: Day) -> Bool {
  plan.rota.people[who].profile.pattern[weekday_of(day)] and not plan.rota.closed.has(day)
}

fn is_off(leave: [Leave], who: Int, day: Day) -> Bool {
  leave.any(((taker, given)) => taker == who and given.first <= day <= given.last)
}

fn is_at_work(plan: Plan, who: Int, day: Day) -> Bool {
  plan.rota.people[who].extra_days.has(day)
    or (works(plan, who, day) and not is_off(approved(plan), who, day))
}

fn days_used(plan: Plan, leave: [Leave], who: Int) -> Int {
  List.filled_by(10, i => start + i).count(day => works(plan, who, day) and is_off(leave, who, day))
}

// The days in a span that the person works, and has no leave for.
fn days_at_work(plan: Plan, who: Int, asked: Span) -> Int {
  days_used(plan, approved(plan) + [(who, asked)], who) - days_used(plan, approved(plan), who)
}

// The fewest people to spare, in any cover that would lose someone to this leave.
fn least_spare(plan: Plan, who: Int, asked: Span) -> Int? {
  var spares = List<Int>()
  for day in asked.first..=asked.last {
    for need in plan.rota.needs {
      able = plan.rota.people.keys().filter(id => {
        skills = plan.rota.people[id].profile.skills
        has_skill = need.skill.map(skill => skills.has(skill)) else true
        has_skill and is_at_work(plan, id, day)
      })

      minimum = need.minimum[weekday_of(day)]
      if minimum > 0 and able.has(who) { spares.push(able.size - 1 - minimum) }
    }
  }

  spares.min()
}

// The working days that this leave would give, or none if it isn't allowed.
fn days_given(plan: Plan, who: Int, asked: Span) -> Int? {
  before = days_used(plan, approved(plan), who)
  after = days_used(plan, approved(plan) + [(who, asked)], who)
  if after > before and after > plan.rota.people[who].profile.allowance { return none }
  if (least_spare(plan, who, asked) else 0) < 0 { return none }
  after - before
}

pub fn most_days(plan: Plan, who: Int, asked: Span) -> Int {
  var most = 0
  for first in asked.first..=asked.last {
    for last in first..=asked.last {
      most = max(most, days_given(plan, who, Span { first, last }) else 0)
    }
  }

  most
}

// Of the parts that give the most days, this takes the one that ends first, and starts it as late
// as it can.
fn offer_for(plan: Plan, who: Int, asked: Span) -> Offer {
  if days_given(plan, who, asked) is not none { return :whole }
  most = most_days(plan, who, asked)
  for last in asked.first..=asked.last {
    for first in reverse asked.first..last + 1 {
      part = Span { first, last }
      if most > 0 and days_given(plan, who, part) == most { return :part(part) }
    }
  }

  :nothing
}

// Each time away, as its first and last days, the day back and the days missed.
fn times_away(plan: Plan, who: Int) -> List<(Day, Day, Day, Int)> {
  var found = List<(Day, Day, Day, Int)>(), missed = List<Day>()
  for day in start..start + 21 {
    if works(plan, who, day) and is_off(approved(plan), who, day) {
      missed.push(day)
    } else if is_at_work(plan, who, day) and missed.last() is some(last) {
      found.push((missed[0], last, day, missed.size))
      missed.clear()
    }
  }

  found
}

fn play(edit plan: Plan, step: Step) {
  ids = plan.requests.keys()
  match step {
    :ask(who, from, to) => plan.add_request(who.number, between(from, to))
    :approve(pick) | :shorten(pick) => {
      id = ids[Int(pick) % ids.size]
      asked = plan.requests[id].asked
      last = if step is :shorten(_) { (asked.first + asked.last) / 2 } else { asked.last }
      _ = plan.approve(id, Span { first: asked.first, last }, start)
    }
    :decline(pick) => plan.decline(ids[Int(pick) % ids.size], start)
    :withdraw(pick) => plan.withdraw(ids[Int(pick) % ids.size])
    :reopen(pick) => plan.reopen(ids[Int(pick) % ids.size])
    :amend(pick, from, to) => plan.amend_request(ids[Int(pick) % ids.size], between(from, to), "")
    :change(pick, from, to) => _ = plan.change_dates(ids[Int(pick) % ids.size], between(from, to))
    :delete(pick) => if ids.size > 1 { plan.delete_request(ids[Int(pick) % ids.size]) }
    :close(offset) => plan.set_closed(start + offset, true)
    :open(offset) => plan.set_closed(start + offset, false)
    :set_allowance(who, allowance) =>
      plan.set_profile(who.number, Profile { ..plan.rota.people[who.number].profile, allowance })
    :set_last_refused(who, offset) => {
      last_refused: Day? = if offset is some(days) { start - 5 + days } else { none }
      plan.set_profile(who.number, Profile { ..plan.rota.people[who.number].profile, last_refused })
    }
    :set_minimum(is_keys, day, count) =>
      plan.set_minimum(if is_keys { "Keys" } else { none }, day, count)
    :toggle(who, day) => {
      var profile = copy plan.rota.people[who.number].profile
      profile.pattern[day] = not profile.pattern[day]
      plan.set_profile(who.number, profile)
    }
    :book(who, offset) => _ = plan.book_extra_day(who.number, start + offset)
    :book_everyone(offset) => for who in Who.all {
      _ = plan.book_extra_day(who.number, start + offset)
    }
    :cancel(who, offset) => plan.cancel_extra_day(who.number, start + offset)
  }
}

fn after_session(steps: [Step]) -> Plan {
  var plan = shop()
  for at, who in Who.all { plan.add_request(who.number, between(at + 1, 2 * at + 2)) }
  for step in steps { play(edit plan, step) }
  plan
}

test "the rules agree with the model after any session" (steps: List<Step>) {
  plan = after_session(steps)
  for _, request in plan.requests {
    (who, asked, member) = (request.who, request.asked, plan.asker(request))
    used = days_used(plan, approved(plan), who)
    expect member.balance(plan.rota.closed) == member.profile.allowance - used
    listed = absences.list(plan.rota).filter(it => it.who == who)
    expect listed.sum(it => it.days) == used
    expect listed.map(it => (it.first, it.last, it.back, it.days)) == times_away(plan, who)
    expect plan.rota.fits(who, asked) == (days_given(plan, who, asked) is not none)
    expect impact.days_on_offer(plan.rota, request) == most_days(plan, who, asked)
    expect best_offer(plan.rota, who, asked) == offer_for(plan, who, asked)
    expect member.working_days(asked, plan.rota.closed) == days_used(plan, [(who, asked)], who)
    expect margin.thinnest(plan.rota, member, asked)?.spare() == least_spare(plan, who, asked)
  }
}

// The waiting requests that a decision shuts out, and those that only lose more.
fn losses(plan: Plan, after: Plan) -> (List<Int>, List<Int>) {
  var shut_out = List<Int>(), squeezed = List<Int>()
  for other, waiting in after.requests {
    if waiting.status is not :pending { continue }
    (who, asked) = (waiting.who, waiting.asked)
    gained = days_at_work(plan, who, asked) - days_at_work(after, who, asked)
    (had, left) = (most_days(plan, who, asked), most_days(after, who, asked))
    if days_given(plan, who, asked) is not none {
      // Someone who's now needed on their extra day is shut out, and may lose no working day.
      if days_given(after, who, asked) is none { shut_out.push(other) }
    } else if gained + left < had {
      // A change of dates can cost days to its own person's request, which had none on offer.
      if left > 0 { squeezed.push(other) } else if had > 0 { shut_out.push(other) }
    }
  }

  (shut_out, squeezed)
}

test "each request that an approval would cost days is on the right list" (steps: [Step; 16]) {
  // Ann's approval leaves room for only a part of Bo's request.
  opening: List<Step> = [:approve(0)]
  plan = after_session(opening + steps)
  for id, request in plan.requests {
    given = match offer_for(plan, request.who, request.asked) {
      :part(part) => part
      else => request.asked
    }

    var after = copy plan
    if not after.approve(id, given, start) { continue }
    (shut_out, squeezed) = losses(plan, after)
    forecast = impact.after_approving(plan, id, given)
    expect impact.shut_out(plan, forecast) == shut_out
    expect impact.squeezed(plan, forecast) == squeezed
    expect impact.shut_out_count(plan, id) == shut_out.size
  }
}

test "a withdrawal's forecast names the declined requests that then fit" (steps: List<Step>) {
  // Ann's approval keeps out Bo, who is declined.
  opening: List<Step> = [:approve(0), :decline(1)]
  plan = after_session(opening + steps)
  for id, request in plan.requests {
    var after = copy plan
    after.withdraw(id)
    fitting = plan.requests.keys().filter(other => {
      was = plan.requests[other]
      was.status is :declined and days_given(after, was.who, was.asked) is not none
    })

    expect impact.brought_back(plan, id)
      == if request.status is :approved(_) { fitting } else { [] }
  }
}

// Whether these dates could replace a request's leave.
fn could_move(plan: Plan, id: Int, to: Span) -> Bool {
  who = plan.requests[id].who
  var without = copy plan
  without.withdraw(id)
  before = days_used(plan, approved(plan), who)
  after = days_used(plan, approved(without) + [(who, to)], who)
  plan.requests[id].status is :approved(_)
    and (after <= before or after <= plan.rota.people[who].profile.allowance)
    and (least_spare(plan, who, to) else 0) >= 0
}

test "a change of dates agrees with the model" (steps: [Step; 16], from: Offset, to: Offset) {
  // Ann's approval keeps out Bo, who is declined.
  opening: List<Step> = [:approve(0), :decline(1), :shorten(3)]
  plan = after_session(opening + steps)
  wanted = between(from, to)
  for id, request in plan.requests {
    var after = copy plan
    expect after.change_dates(id, wanted) == could_move(plan, id, wanted)
    if not could_move(plan, id, wanted) {
      expect after == plan
      continue
    }

    gives_up =
      request.status is :approved(had) and (had.first < wanted.first or wanted.last < had.last)
    for other, was in plan.requests {
      var expected = copy was
      if other == id {
        (expected.asked, expected.status) = (wanted, :approved(wanted))
      } else if gives_up
          and was.status is :declined
          and days_given(after, was.who, was.asked) is not none {
        expected.status = :pending
      }

      expect after.requests[other] == expected
    }

    for who in plan.rota.people.keys() {
      expect last_refusal(after, who) == last_refusal(plan, who)
    }

    forecast = impact.after_changing(plan, id, wanted)
    expect (impact.shut_out(plan, forecast), impact.squeezed(plan, forecast)) == losses(plan, after)
  }
}

test "a cut is a refusal just if it's to less than half" (
  steps: [Step; 32],
  from: Offset,
  to: Offset,
) {
  plan = after_session(steps)
  for id, request in plan.requests {
    (who, asked) = (request.who, request.asked)
    length = asked.last - asked.first + 1
    (one, other) = (asked.first + from % length, asked.first + to % length)
    var after = copy plan
    if not after.approve(id, Span { first: min(one, other), last: max(one, other) }, start + 30) {
      continue
    }

    denied = days_at_work(after, who, asked)
    if denied > days_at_work(plan, who, asked) - denied {
      expect last_refusal(after, who)?.day == start + 30
    } else {
      expect last_refusal(after, who) == last_refusal(plan, who)
    }
  }
}

test "a deletion changes nobody's last refusal, and no other place" (steps: [Step; 32], skip: u8) {
  // Ann and Bo are refused on the same day, and both have another request.
  opening: List<Step> = [:ask(:ann, 0, 0), :ask(:bo, 0, 0), :decline(0), :decline(1)]
  var plan = after_session(opening + steps)
  ids = plan.requests.keys()
  for at in 0..ids.size {
    id = ids[(at + skip) % ids.size]
    before = copy plan
    plan.delete_request(id)
    expect queue.queue(plan) == queue.queue(before).filter(place => place.id != id)
    for who in plan.rota.people.keys() {
      expect last_refusal(plan, who) == last_refusal(before, who)
    }
  }
}

fn can_be_booked(plan: Plan, who: Int, day: Day) -> Bool {
  not (plan.rota.closed.has(day) or works(plan, who, day) or is_off(approved(plan), who, day))
}

test "a booking lasts until it's cancelled, or couldn't be made any more" (steps: [Step; 32]) {
  var plan = after_session([]), booked = List<(Int, Day)>()
  opening: List<Step> = [:book(:di, 4), :book(:di, 7), :book(:cy, 5)]
  for step in opening + steps {
    play(edit plan, step)
    if step is :book(who, offset) { booked.push_unique((who.number, start + offset)) }
    if step is :book_everyone(offset) {
      for who in plan.rota.people.keys() { booked.push_unique((who, start + offset)) }
    }

    if step is :cancel(who, offset) { booked.retain(it => it != (who.number, start + offset)) }
    booked.retain(((who, day)) => can_be_booked(plan, who, day))
    for who, member in plan.rota.people {
      expect member.extra_days == booked.filter(it => it.0 == who).map(it => it.1)
    }
  }
}

fn is_blocked(plan: Plan, who: Int, day: Day) -> Bool {
  (least_spare(plan, who, Span { first: day, last: day }) else 0) < 0
}

// Tries booking each person. Each answer has their group, their extra days and their number.
fn who_could_stand_in(plan: Plan, asker: Int, day: Day) -> List<(Int, Int, Int)> {
  var found = List<(Int, Int, Int)>()
  for who, member in plan.rota.people {
    var after = copy plan
    if not after.book_extra_day(who, day) or is_blocked(after, asker, day) { continue }
    has_asked = plan.requests.values().any(request => {
      request.who == who
        and request.status is :pending
        and request.asked.first <= day <= request.asked.last
    })

    is_away = has_asked or times_away(plan, who).any(((first, _, back, _)) => first <= day < back)
    group = if is_away { 2 } else if member.profile.pattern.has(true) { 0 } else { 1 }
    found.push((group, member.extra_days.size, who))
  }

  found.sorted()
}

test "the stand-ins and the needed bookings agree with the model" (steps: [Step; 24]) {
  // With Ann away and Cy off on Thursdays, several days have nobody to spare.
  opening: List<Step> = [:approve(0), :toggle(:cy, 3), :toggle(:ann, 4), :ask(:bo, 0, 9)]
  var plan = after_session(opening + steps)
  plan.add_person(Profile { name: "Uma", pattern: [false; 7], skills: ["Keys"] })
  for _, request in plan.requests {
    (who, asked) = (request.who, request.asked)
    listed = stand_ins.blocked_days(plan, who, asked)
    expect listed.map(it => it.day) == List
      .filled_by(10, i => start + i)
      .filter(day => asked.has(day) and is_blocked(plan, who, day))
    for blocked in listed {
      expect blocked.stand_ins.map(it => (Int(it.group), it.extra_day_count, it.who))
        == who_could_stand_in(plan, who, blocked.day)
    }
  }

  for extra in extra_days.list(plan.rota) {
    expect extra.is_needed == is_blocked(plan, extra.who, extra.day)
  }
}

test "a reply holds back just the days that its person hasn't been given" (steps: List<Step>) {
  // Ann has leave, and a shortened and a declined request around it.
  opening: List<Step> = [:approve(0), :ask(:ann, 0, 5), :ask(:ann, 1, 2), :shorten(4), :decline(5)]
  plan = after_session(opening + steps)
  for reply in replies.drafts(plan) {
    var expected = List<Text>()
    for request in plan.requests.values().sorted_by(request => request.asked.first) {
      if request.who != reply.who { continue }
      asked_days = List.filled_by(10, i => start + i).filter(day => request.asked.has(day))
      is_shared = asked_days.any(day => is_off(approved(plan), reply.who, day))
      is_covered = is_shared and not asked_days.any(day => is_at_work(plan, reply.who, day))
      asked = words.dates_with_year(request.asked)
      ending = if is_shared { ", apart from the days approved here." } else { "." }
      expected.push(match request.status {
        :approved(given) if is_covered =>
          "Your leave for {words.dates_with_year(given)} is approved."
        :approved(given) => "I can't give you all of {asked}, but {words.dates(given)} is approved."
        _ if is_covered => continue
        :declined => "I'm sorry, but I can't approve {asked}{ending}"
        :withdrawn => "The leave from your request for {asked} has been withdrawn{ending}"
        :pending => "I haven't decided about {asked} yet{ending}"
      })
    }

    answers =
      reply.paragraphs[1..].filter(it => not (it.starts_with("Thank") or it.contains("balance")))
    expect answers.map(it => "{it.cut('.').0}.") == expected
  }
}

test "any session's plan reads back as it was saved" (steps: List<Step>) {
  plan = after_session(steps)
  expect json.try_decode<Plan>(json.encode(plan)) == plan
  expect plan.is_usable()
}
