// Why the earliest days that aren't listed yet make up one absence.
part of absences

// Whether `taken` has just the missed days that come after `listed_to`, in order.
spec fn are_unlisted(taken: [Day], member: Person, closed: [Day], listed_to: Int) -> Bool {
  is_ascending(taken) and every day: Day {
    taken.has(day) == (misses(member, day, closed) and day > listed_to)
  }
}

spec fn is_ascending(days: [Day]) -> Bool {
  every later in 0..days.size {
    every earlier in 0..later { days[earlier] < days[later] }
  }
}

proof fn earlier_days_lead(days: [Day], back: Day) {
  require is_ascending(days)
  claim every at in 0..days.size { (days[at] < back) == (at < days.count(day => day < back)) }

  if not days.is_empty() { earlier_days_lead(days[..days.size - 1], back) }
}

proof fn counts_each_day_once(member: Person, closed: [Day], run: [Day], first: Day, last: Day) {
  require is_ascending(run)
  require every day: Day {
    run.has(day) == (misses(member, day, closed) and first <= day <= last)
  }

  claim run.size == member.days_taken(closed).count(day => first <= day <= last)

  // Two lists that have the same days, and no repeats, are the same size.
  charged = member.days_taken(closed).filter(day => first <= day <= last)
  pigeonhole(run, day => day, charged)
  pigeonhole(charged, day => day, run)
}

proof fn leading_days_make_an_absence(
  member: Person,
  closed: [Day],
  taken: [Day],
  listed_to: Int,
  absence: Absence,
) {
  require are_unlisted(taken, member, closed, listed_to) and not taken.is_empty()
  require absence.name == member.profile.name and absence.first == taken[0]
  require absence.first <= absence.back and member.is_in_on_usual_or_extra_day(absence.back, closed)
  require every day: Day {
    if absence.first <= day < absence.back { not member.is_in_on_usual_or_extra_day(day, closed) }
  }

  require absence.days == taken.count(day => day < absence.back)
  require absence.days > 0 and absence.last == taken[absence.days - 1]
  claim absence.is_true_of(member, closed) and listed_to < absence.first
  claim are_unlisted(taken[absence.days..], member, closed, absence.back)
  claim every day: Day {
    if misses(member, day, closed) and listed_to < day <= absence.back {
      absence.first <= day <= absence.last
    }
  }

  earlier_days_lead(taken, absence.back)
  counts_each_day_once(member, closed, taken[..absence.days], absence.first, absence.last)
}
