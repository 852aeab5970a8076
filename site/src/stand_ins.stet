// Who could be booked to free each day that blocks a request.
import ./absences { Absence }
import ./days { Day, Span }
import ./person { Person }
import ./plan { Plan }
import ./rota { Need, Rota }

// These are in the order in which they're suggested.
pub type Group = regular | temp | may_be_away

pub data StandIn { key who: Int, group: Group, extra_days: Int }

// `short` has the covers that would be short if the asker took the day off.
pub data BlockedDay { key day: Day, short: List<Need>, stand_ins: List<StandIn> }

// Whether this person can be booked, and cover would then let the asker have the day off.
spec fn would_free(plan: Plan, asker: Int, who: Int, day: Day) -> Bool {
  var after = copy plan
  after.book_extra_day(who, day) and not after.rota.depends_on(after.rota.people[asker], day)
}

// People are numbered in the order in which they were added.
fn StandIn.rank(self) -> (Int, Int, Int) { (Int(@group), @extra_days, @who) }

pub fn is_blocked(rota: Rota, asker: Person, asked: Span) -> Bool {
  claim result == any day in asked.first..asked.last + 1 { rota.depends_on(asker, day) }

  for day in asked.first..asked.last + 1 {
    if rota.depends_on(asker, day) { return true }
  }

  false
}

// The days of a request that cover blocks, in order.
pub fn blocked_days(plan: Plan, asker: Int, asked: Span) -> List<BlockedDay> {
  require plan.rota.people.has(asker)

  var found = List<BlockedDay>()
  member = plan.rota.people[asker]
  if not is_blocked(plan.rota, member, asked) { return found }
  away = absences.list(plan.rota)
  for day in asked.first..asked.last + 1 {
    if not plan.rota.depends_on(member, day) { continue }
    short = plan.rota.short_without(member, day)
    found.push(BlockedDay { day, short, stand_ins: suggest(plan, away, short, day) })
  }

  found
}

fn suggest(plan: Plan, away: [Absence], short: [Need], day: Day) -> List<StandIn> {
  var found = List<StandIn>()

  // A stand-in only takes the asker's place, which isn't enough for a cover that's short already.
  if short.any(need => plan.rota.present(need, day) < plan.rota.required(need, day)) {
    return found
  }

  for who, member in plan.rota.people {
    if member.objection_to(day, plan.rota.closed) is none
        and short.all(need => need.counts(member)) {
      found.push(StandIn {
        who,
        group: group_of(plan, away, who, day),
        extra_days: member.extra_days.size,
      })
    }
  }

  found.sorted_by(stand_in => stand_in.rank())
}

fn group_of(plan: Plan, away: [Absence], who: Int, day: Day) -> Group {
  has_asked = plan.requests.any(
    (_, request) => request.who == who and request.status is :pending and request.asked.has(day)
  )

  is_not_back = away.any(absence => absence.who == who and absence.first <= day < absence.back)
  if has_asked or is_not_back { return :may_be_away }
  if plan.rota.people[who].profile.is_temp() { :temp } else { :regular }
}
