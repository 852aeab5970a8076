// All that the team lead has entered and decided. Other modules can read a Plan, and can change it
// only through the functions here and in its parts.
import json { Json }
import ./days { Day, Span, Weekday, earliest_day, latest_day }
import ./person { Person, Profile }
import ./queue { is_on_record, last_refusal }
import ./request { Refusal, Request }
import ./rota { Headcount, Need, Rota }

part bookings
part date_changes
part decisions

pub type Plan {
  pub readonly rota: Rota,
  pub readonly requests: Map<Int, Request>,
  // This numbers people, requests and refusals.
  next_number: Int,
}
  // The leave on the rota is exactly the leave that has been approved.
  claim every id, request in @requests {
    @rota.people.get(request.who) is some(member) and member.leave.get(id) == request.granted()
  }
  claim every who, member in @rota.people {
    every id, _ in member.leave { @requests.get(id) is some(request) and request.who == who }
  }
  // Nobody is given a day that they didn't ask for.
  claim every _, request in @requests {
    if request.status is :approved(span) { request.asked.contains(span) }
  }
  // Nobody is booked on a closed day, a day of their pattern or a date within their leave, or
  // twice.
  // allow(slow-guard): A person has few extra days, and few approvals.
  claim every _, member in @rota.people {
    every day in member.extra_days {
      not @rota.closed.has(day)
        and not member.profile.pattern[days.weekday(day)]
        and every _, span in member.leave { day < span.first or span.last < day }
    }
  }
  // allow(slow-guard): A person has few extra days.
  claim every _, member in @rota.people {
    every later in 0..member.extra_days.size {
      every earlier in 0..later { member.extra_days[earlier] != member.extra_days[later] }
    }
  }
  claim every id, _ in @requests { id < @next_number }
  claim every who, _ in @rota.people { who < @next_number }
  claim every _, request in @requests {
    if request.refusal is some(refusal) { refusal.turn < @next_number }
  }
  claim every _, member in @rota.people {
    if member.refusal_turn is some(turn) { turn < @next_number }
  }

// No field has a default, or any JSON object at all would open as an empty plan.
pub Plan is Json

pub fn Plan.empty() -> Plan { Plan { rota: Rota {}, requests: Map(), next_number: 1 } }

// A backup that was edited by hand can keep the claims above and still be unusable. The screens
// need room in the calendar around a request or an extra day, room to go on counting, and one row
// for each cover.
pub fn Plan.is_usable(self) -> Bool {
  Size.of(@next_number) is not none
    and @rota.needs.all(need => @rota.needs.count(other => other.skill == need.skill) == 1)
    and @rota.people.all((_, member) => (member.refusal_turn else 0) >= 0)
    and @rota.people.all(
      (_, member) => member.extra_days.all(day => earliest_day <= day <= latest_day)
    )
    and @requests.all((_, request) => {
      earliest_day <= request.asked.first
        and request.asked.last <= latest_day
        and (request.refusal?.turn else 0) >= 0
    })
}

pub fn Plan.asker(self, request: Request) -> read Person { @rota.people[request.who] }

// Whether every entry but this one is the same in both, with none added and none missing.
spec fn agree_except<T: Equal>(after: Map<Int, T>, before: Map<Int, T>, id: Int) -> Bool {
  every other: Int {
    other == id or identical(after.get(other), before.get(other))
  }
}

spec fn has_same_cover(after: Rota, before: Rota) -> Bool {
  after.needs == before.needs and after.closed == before.closed
}

pub fn Plan.add_person(edit self, profile: Profile) -> ignorable Int {
  claim identical(@requests, old @requests) and has_same_cover(@rota, old @rota)
  claim agree_except(@rota.people, old @rota.people, result)
  claim not (old @rota.people).has(result) and @rota.people.get(result) == Person { profile }

  who = @next_number
  @next_number += 1
  @rota.people[who] = Person { profile }
  who
}

// A refusal keeps its turn for as long as its date is left alone. An extra day is dropped if it
// becomes a day of the pattern.
pub fn Plan.set_profile(edit self, who: Int, profile: Profile) {
  claim identical(@requests, old @requests) and has_same_cover(@rota, old @rota)
  claim agree_except(@rota.people, old @rota.people, who)
  claim if (old @rota.people).get(who) is some(was) {
    is_same_day = profile.last_refused == was.profile.last_refused
    @rota.people.get(who) == Person {
      ..was,
      profile,
      refusal_turn: if is_same_day { was.refusal_turn } else { none },
      extra_days: was.extra_days.filter(day => not profile.pattern[days.weekday(day)]),
    }
  } else {
    identical(self, old self)
  }

  if edit @rota.people.get(who) is some(member) {
    if profile.last_refused != member.profile.last_refused { member.refusal_turn = none }
    member.profile = profile
    member.extra_days.retain(day => not profile.pattern[days.weekday(day)])
  }
}

// Their requests and their extra days go with them.
pub fn Plan.remove_person(edit self, who: Int) {
  claim has_same_cover(@rota, old @rota)
  claim agree_except(@rota.people, old @rota.people, who) and not @rota.people.has(who)
  claim every id: Int {
    was = (old @requests).get(id)
    @requests.get(id) == if was?.who == who { none } else { was }
  }

  @rota.people.retain((other, _) => other != who)
  @requests.retain((_, request) => request.who != who)
}

pub fn Plan.set_needs(edit self, needs: [Need]) { @rota.needs = needs }

// A need whose minimums are all zero is dropped, so that a skill nobody has any more can go.
pub fn Plan.set_minimum(edit self, skill: Text?, weekday: Weekday, count: Headcount) {
  claim identical(@requests, old @requests)
  claim identical(@rota, Rota { ..old @rota, needs: @rota.needs })
  claim if (old @rota.needs).all_distinct(need => need.skill) {
    @rota.needs.all_distinct(need => need.skill) and every kind: Text? {
      every day: Weekday {
        was = (old @rota).need_for(kind).minimum[day]
        @rota.need_for(kind).minimum[day]
          == if kind == skill and day == weekday { count } else { was }
      }
    }
  }

  var need = @rota.need_for(skill)
  need.minimum[weekday] = count
  if @rota.needs.find_where(other => other.skill == skill) is some(at) {
    @rota.needs[at] = need
  } else {
    @rota.needs.push(need)
  }

  @rota.needs.retain(other => other.minimum != [0; 7])
}

// Closing a day drops its bookings.
pub fn Plan.set_closed(edit self, day: Day, is_closed: Bool) {
  claim identical(@requests, old @requests) and @rota.needs == old @rota.needs
  claim every who: Int { @rota.people.has(who) == (old @rota.people).has(who) }
  claim every who, was in old @rota.people {
    extra_days = if is_closed {
      was.extra_days.filter(other => other != day)
    } else {
      was.extra_days
    }

    identical(@rota.people[who], Person { ..was, extra_days })
  }

  claim every other: Day {
    @rota.closed.has(other) == if other == day { is_closed } else { (old @rota.closed).has(other) }
  }

  @rota.closed.retain(other => other != day)
  if not is_closed { return }
  @rota.closed.push(day)
  for _, edit member in @rota.people { member.extra_days.retain(other => other != day) }
}

// A later request has a higher id.
pub fn Plan.add_request(edit self, who: Int, asked: Span, note: Str = "") -> ignorable Int {
  require @rota.people.has(who)
  claim identical(@rota, old @rota)
  claim agree_except(@requests, old @requests, result)
  claim @requests.get(result) == Request { who, asked, note, status: :pending, refusal: none }
  claim every earlier, _ in old @requests { earlier < result }

  id = @next_number
  @next_number += 1
  @requests[id] = Request { who, asked, note }
  id
}

// Returns false unless the request is still pending, since no other can be corrected.
pub fn Plan.amend_request(edit self, id: Int, asked: Span, note: Str) -> ignorable Bool {
  claim result == ((old @requests).get(id)?.status is some(:pending))
  claim identical(@rota, old @rota)
  claim agree_except(@requests, old @requests, id)
  claim if (old @requests).get(id) is some(was) and was.status is :pending {
    @requests.get(id) == Request { ..was, asked, note }
  } else {
    identical(self, old self)
  }

  request = @requests.get(id) else return false
  if request.status is not :pending { return false }
  @requests[id] = Request { ..request, asked, note }
  true
}

// Approved leave has to be withdrawn first, so that the requests it kept out come back.
pub fn Plan.delete_request(edit self, id: Int) {
  spec was = (old @requests).get(id)
  claim agree_except(@requests, old @requests, id)
  claim @requests.get(id) == if was?.status is some(:approved(_)) { was } else { none }

  // Its refusal's date goes into the profile, unless a later one is there. The rest of the rota
  // stays.
  claim if was is some(gone) and not @requests.has(id) and gone.refusal is some(refusal) {
    had = (old self).asker(gone)
    last_refused = max(refusal.day, had.profile.last_refused else refusal.day)
    has_same_cover(@rota, old @rota)
      and agree_except(@rota.people, old @rota.people, gone.who)
      and @asker(gone).profile == Profile { ..had.profile, last_refused }
      and identical(@asker(gone).leave, had.leave)
      and @asker(gone).extra_days == had.extra_days
  } else {
    identical(@rota, old @rota)
  }

  // Tidying up costs nobody their turn.
  claim every who: Int { last_refusal(self, who) == last_refusal(old self, who) }

  request = copy (@requests.get(id) else return)
  if request.status is :approved(_) { return }
  if request.refusal is some(refusal) { @rota.people[request.who].keep_refusal(refusal) }
  @requests.retain((other, _) => other != id)

  // Nothing is added to a record, and what leaves one is no later than what's now in the profile.
  prove every who: Int {
    every refusal: Refusal {
      if is_on_record(self, who, refusal) { is_on_record(old self, who, refusal) }
    }
  }

  prove every who: Int {
    every refusal: Refusal {
      if is_on_record(old self, who, refusal) and not is_on_record(self, who, refusal) {
        @rota.people.get(who)?.profile_refusal() is some(kept)
          and is_on_record(self, who, kept)
          and (kept.day, kept.turn) >= (refusal.day, refusal.turn)
      }
    }
  }
}
