// Who could be booked to free each day that blocks a request.
import ./absences { Absence }
import ./days { Day, Span }
import ./person { Person }
import ./plan { Plan }
import ./rota { Need, Rota }

// These are in the order in which they're suggested.
pub type Group = regular | temp | may_be_away

pub data StandIn { key who: Int, group: Group, extra_day_count: Int }

// `short` has the covers that would be short if the asker took the day off.
pub data BlockedDay { key day: Day, short: List<Need>, stand_ins: List<StandIn> }

spec fn has_all_who_could_free(rota: Rota, short: [Need], day: Day, suggested: [StandIn]) -> Bool {
  every who: Int {
    (any stand_in in suggested { stand_in.who == who })
      == (rota.people.get(who) is some(member) and could_free(rota, short, member, day))
  }
}

// By group, then by fewest extra days, and then by number, which is the order of being added.
spec fn is_in_order(plan: Plan, suggested: [StandIn]) -> Bool {
  is_counted = every stand_in in suggested {
    plan.rota.people.get(stand_in.who)?.extra_days.size == stand_in.extra_day_count
  }

  is_counted and every later in 1..suggested.size {
    (a, b) = (suggested[later - 1], suggested[later])
    (Int(a.group), a.extra_day_count, a.who) < (Int(b.group), b.extra_day_count, b.who)
  }
}

// The days of a request that cover blocks, in order.
pub fn blocked_days(plan: Plan, asker: Int, asked: Span) -> List<BlockedDay> {
  require plan.rota.people.has(asker)
  claim every day: Day {
    (any blocked in result { blocked.day == day })
      == (asked.has(day) and plan.rota.depends_on(plan.rota.people[asker], day))
  }

  claim every later in 1..result.size { result[later - 1].day < result[later].day }
  claim every blocked in result {
    blocked.short == plan.rota.short_without(plan.rota.people[asker], blocked.day)
      and has_all_who_could_free(plan.rota, blocked.short, blocked.day, blocked.stand_ins)
  }

  claim every blocked in result { is_in_order(plan, blocked.stand_ins) }

  var found = List<BlockedDay>()
  member = plan.rota.people[asker]
  if not plan.rota.cover_blocks(member, asked) { return found }
  away = absences.list(plan.rota)
  for day in asked.first..asked.last + 1 {
    if not plan.rota.depends_on(member, day) { continue }
    short = plan.rota.short_without(member, day)
    found.push(BlockedDay { day, short, stand_ins: suggest(plan, away, short, day) })
  }

  found
}

// Whether this person can be booked, and cover would then let the asker have the day off.
spec fn would_free(plan: Plan, asker: Int, who: Int, day: Day) -> Bool {
  var after = copy plan
  after.book_extra_day(who, day) and not after.rota.depends_on(after.rota.people[asker], day)
}

// Someone is suggested for a day exactly when they can be booked, and that alone would free it.
pub proof fn suggests_just_those_who_help(plan: Plan, asker: Int, asked: Span, at: Int, who: Int) {
  require plan.rota.people.has(asker)
  claim if blocked_days(plan, asker, asked) returns listed
      and listed.get(at) is some(blocked)
      and would_free(plan, asker, who, blocked.day) returns frees {
    frees == any stand_in in blocked.stand_ins { stand_in.who == who }
  }

  if blocked_days(plan, asker, asked) returns listed and listed.get(at) is some(blocked) {
    foresees_the_booking(plan, asker, who, blocked.day, blocked.short)
  }
}

proof fn foresees_the_booking(plan: Plan, asker: Int, who: Int, day: Day, short: [Need]) {
  require plan.rota.people.get(asker) is some(needed)
    and plan.rota.depends_on(needed, day)
    and short == plan.rota.short_without(needed, day)
  claim if would_free(plan, asker, who, day) returns frees {
    frees
      == (plan.rota.people.get(who) is some(member) and could_free(plan.rota, short, member, day))
  }
}

// A stand-in only takes the asker's place, which isn't enough for a cover that's short already.
fn could_free(rota: Rota, short: [Need], member: Person, day: Day) -> Bool {
  member.objection_to(day, rota.closed) is none
    and short.all(need => need.counts(member))
    and short.all(need => rota.present(need, day) == rota.required(need, day))
}

fn suggest(plan: Plan, away: [Absence], short: [Need], day: Day) -> List<StandIn> {
  claim has_all_who_could_free(plan.rota, short, day, result)
  claim is_in_order(plan, result)

  var found = List<StandIn>()
  for who, member in plan.rota.people {
    invariant found.all_distinct(stand_in => stand_in.who)
    invariant every stand_in in found {
      not _rest.has(stand_in.who)
        and plan.rota.people.get(stand_in.who) is some(able)
        and could_free(plan.rota, short, able, day)
        and stand_in.extra_day_count == able.extra_days.size
    }

    invariant every other, able in plan.rota.people {
      if not _rest.has(other) and could_free(plan.rota, short, able, day) {
        any stand_in in found { stand_in.who == other }
      }
    }

    if not could_free(plan.rota, short, member, day) { continue }
    group = group_of(plan, away, who, day)
    found.push(StandIn { who, group, extra_day_count: member.extra_days.size })
  }

  found.sorted_by(stand_in => (Int(stand_in.group), stand_in.extra_day_count, stand_in.who))
}

fn group_of(plan: Plan, away: [Absence], who: Int, day: Day) -> Group {
  has_asked = plan.requests.any(
    (_, request) => request.who == who and request.status is :pending and request.asked.has(day)
  )

  is_not_back = away.any(absence => absence.who == who and absence.first <= day < absence.back)
  if has_asked or is_not_back { return :may_be_away }
  if plan.rota.people[who].profile.is_temp() { :temp } else { :regular }
}
