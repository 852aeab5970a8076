// Who is at work on each day, how many have to be, and whether more leave fits.
import json { Json }
import ./days { Day, Span, weekday }
import ./person { Person, balance_falls_by_cost }

pub type Headcount = Int where 0 <= it <= 999, "Enter a whole number from 0 to 999."

// The fewest people who have to be in on each weekday, from Monday. With no skill, anyone counts.
pub data Need is Json { skill: Text?, minimum: [Headcount; 7] }

pub fn Need.counts(self, member: Person) -> Bool {
  if @skill is some(skill) { member.profile.skills.has(skill) } else { true }
}

// `closed` has the days when the whole workplace is shut, such as public holidays.
pub data Rota is Json {
  people: Map<Int, Person> = Map(),
  needs: List<Need> = [],
  closed: List<Day> = [],
}

// Each skill that someone has or that some cover needs, once.
pub fn Rota.skills(self) -> List<Text> {
  held = @people.values().flat_map(member => member.profile.skills)
  var skills = List<Text>()
  for skill in held + @needs.filter_map(need => need.skill) {
    if not skills.has(skill) { skills.push(skill) }
  }

  skills
}

pub fn Rota.need_for(self, skill: Text?) -> Need {
  @needs.first_where(need => need.skill == skill) else Need { skill, minimum: [0; 7] }
}

pub fn Rota.required(self, need: Need, day: Day) -> Int {
  if @closed.has(day) { 0 } else { need.minimum[weekday(day)] }
}

pub fn Rota.present(self, need: Need, day: Day) -> Int {
  count_present(@people, need, day, @closed)
}

fn count_present(people: Map<Int, Person>, need: Need, day: Day, closed: [Day]) -> Int {
  people.count(
    (_, member) => need.counts(member) and member.is_in_on_usual_or_extra_day(day, closed)
  )
}

// The claims about cover rely on `present` and `required`, so this says what those are in terms of
// what was entered, without the helpers that the code uses.
pub proof fn cover_is_as_entered(rota: Rota, need: Need, day: Day) {
  spec heads = rota.people.count((_, member) => {
    is_able = if need.skill is some(skill) { member.profile.skills.has(skill) } else { true }
    has_leave = any _, span in member.leave { span.first <= day <= span.last }
    is_due = member.profile.pattern[weekday(day)] or member.extra_days.has(day)
    is_able and is_due and not has_leave
  })

  claim (rota.present(need, day), rota.required(need, day))
    == if rota.closed.has(day) { (0, 0) } else { (heads, need.minimum[weekday(day)]) }
}

// Whether some cover would fall short, or shorter, if this person took the day off.
pub fn Rota.depends_on(self, member: Person, day: Day) -> Bool {
  member.is_in_on_usual_or_extra_day(day, @closed)
    and @needs.any(need => need.counts(member) and @present(need, day) <= @required(need, day))
}

// Whether cover keeps this person from taking some day of the span off.
pub fn Rota.cover_blocks(self, member: Person, span: Span) -> Bool {
  claim result == any day in span.first..span.last + 1 { @depends_on(member, day) }

  for day in span.first..span.last + 1 {
    if @depends_on(member, day) { return true }
  }

  false
}

// The covers that would fall short, or shorter, if this person didn't come in on a day that they're
// due to.
pub fn Rota.short_without(self, member: Person, day: Day) -> List<Need> {
  claim every need: Need {
    result.has(need)
      == (@needs.has(need)
        and need.counts(member)
        and @present(need, day) - 1 < @required(need, day))
  }

  @needs.filter(need => need.counts(member) and @present(need, day) <= @required(need, day))
}

// The days that someone can still take. Editing a profile can leave its balance below zero.
pub fn Rota.days_left(self, member: Person) -> Int { max(member.balance(@closed), 0) }

// Whether both the cover and the person's balance allow this leave.
pub fn Rota.fits(self, who: Int, span: Span) -> Bool {
  claim result
    == (@people.get(who) is some(member)
      and member.cost(span, @closed) <= @days_left(member)
      and every day in span.first..span.last + 1 { not @depends_on(member, day) })
  claim never panics
  claim terminates

  member = @people.get(who) else return false
  if @cover_blocks(member, span) { return false }
  member.cost(span, @closed) <= @days_left(member)
}

// Nobody is turned down for nothing. Leave fits unless it needs more days than the allowance has
// left, or on one of its days the person's colleagues are too few for a cover that they're part of.
pub proof fn refuses_only_for_cause(rota: Rota, who: Int, span: Span) {
  require rota.people.has(who)

  spec member = rota.people[who]
  spec unspent = member.profile.allowance - member.days_taken(rota.closed).size
  spec is_needed = any day in span.first..span.last + 1 {
    member.is_in_on_usual_or_extra_day(day, rota.closed) and any need in rota.needs {
      colleagues = rota.present(need, day) - 1
      need.counts(member) and colleagues < need.minimum[weekday(day)]
    }
  }

  claim rota.fits(who, span)
    == (member.cost(span, rota.closed) <= max(unspent, 0) and not is_needed)
}

// Whether as many people are in as were before, on every day that's outside `changed`.
pub spec fn Rota.is_staffed_as(self, before: Rota, changed: Span) -> Bool {
  every need in @needs {
    every day: Day {
      changed.has(day) or @present(need, day) == before.present(need, day)
    }
  }
}

// Gives leave for a request, or lengthens the leave that it already has. That cancels the person's
// extra days within it.
pub fn Rota.grant(edit self, who: Int, request_id: Int, span: Span) {
  proved require @fits(who, span)
  proved require if @people[who].leave.get(request_id) is some(earlier) { span.contains(earlier) }

  // No day falls below its required cover, and one that was already short gets no worse.
  claim every need in @needs {
    every day: Day {
      @present(need, day) >= min(@required(need, day), old @present(need, day))
    }
  }

  claim @is_staffed_as(old self, span)

  spec before = (old @people)[who]
  claim @people[who].balance(@closed) == before.balance(@closed) - before.cost(span, @closed)

  @people[who] = @people[who].with_leave(request_id, span)
  prove every day: Day {
    @people[who].is_in_on_usual_or_extra_day(day, @closed)
      == (before.is_in_on_usual_or_extra_day(day, @closed) and not span.has(day))
  }

  proof balance_falls_by_cost(before, @people[who], span, @closed)
}

// Whether the leave for one request could have these dates instead. What was promised stays, so
// cover isn't asked about a day that's off already, and an overdrawn balance only can't get worse.
pub fn Rota.fits_instead(self, who: Int, request_id: Int, span: Span) -> Bool {
  claim result
    == (@people.get(who) is some(member)
      and member.with_leave(request_id, span).balance(@closed) >= min(member.balance(@closed), 0)
      and every day in span.first..span.last + 1 { not @depends_on(member, day) })
  claim never panics
  claim terminates

  member = @people.get(who) else return false
  if @cover_blocks(member, span) { return false }
  member.with_leave(request_id, span).balance(@closed) >= min(member.balance(@closed), 0)
}

// Whether this rota is `before` with other dates for one request's leave, and nobody else changed.
pub spec fn Rota.is_move_of(self, before: Rota, who: Int, request_id: Int, span: Span) -> Bool {
  @needs == before.needs
    and @closed == before.closed
    and before.people.get(who) is some(was)
    and @people.get(who) is some(member)
    and identical(member, was.with_leave(request_id, span))
    and every other: Int {
      other == who or identical(@people.get(other), before.people.get(other))
    }
}

pub fn Rota.move_leave(edit self, who: Int, request_id: Int, span: Span) {
  proved require @fits_instead(who, request_id, span)
  claim @is_move_of(old self, who, request_id, span)

  // No day falls below its required cover, and one that was already short gets no worse.
  claim every need in @needs {
    every day: Day {
      @present(need, day) >= min(@required(need, day), old @present(need, day))
    }
  }

  spec before = @people[who]
  @people[who] = @people[who].with_leave(request_id, span)
  prove every day: Day {
    if before.is_in_on_usual_or_extra_day(day, @closed) and not span.has(day) {
      @people[who].is_in_on_usual_or_extra_day(day, @closed)
    }
  }
}
