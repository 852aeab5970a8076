// Booking and cancelling extra days. Each does nothing if it can't be done, as may happen if
// another tab has just changed the plan.
part of plan

// Whether this plan is `before` with nothing changed but one person's extra days. So no request,
// refusal, leave or balance differs.
spec fn Plan.differs_in_extra_days_of(self, before: Plan, who: Int) -> Bool {
  identical(@requests, before.requests)
    and has_same_cover(@rota, before.rota)
    and agree_except(@rota.people, before.rota.people, who)
    and before.rota.people.get(who) is some(was)
    and @rota.people.get(who) is some(member)
    and identical(member, Person { ..was, extra_days: member.extra_days })
}

// Returns false if the booking is refused.
pub fn Plan.book_extra_day(edit self, who: Int, day: Day) -> Bool {
  claim result
    == ((old @rota.people).get(who) is some(was)
      and not (old @rota.closed).has(day)
      and not was.profile.pattern[days.weekday(day)]
      and not was.extra_days.has(day)
      and every _, span in was.leave { day < span.first or span.last < day })
  claim if result {
    @differs_in_extra_days_of(old self, who)
      and @rota.people[who].extra_days == (old @rota.people)[who].extra_days + [day]
  } else {
    identical(self, old self)
  }

  // They count as in that day, for the whole team and each of their skills.
  claim if result {
    every need in @rota.needs {
      @rota.present(need, day)
        == (old @rota).present(need, day) + Int(need.counts(@rota.people[who]))
    }
  }

  member = @rota.people.get(who) else return false
  if member.objection_to(day, @rota.closed) is not none { return false }
  @rota.people[who].extra_days.push(day)
  true
}

// Leave that was promised stays, even if this leaves the day short.
pub fn Plan.cancel_extra_day(edit self, who: Int, day: Day) {
  claim if (old @rota.people).get(who) is some(was) {
    @differs_in_extra_days_of(old self, who)
      and @rota.people[who].extra_days == was.extra_days.filter(other => other != day)
  } else {
    identical(self, old self)
  }

  claim if (old @rota.people).get(who) is some(was) and was.extra_days.has(day) {
    every need in @rota.needs {
      @rota.present(need, day) == (old @rota).present(need, day) - Int(need.counts(was))
    }
  }

  if edit @rota.people.get(who) is some(member) { member.extra_days.retain(other => other != day) }
}
