// Why the size of the shut-out list is the number of requests that lose out.
part of impact

proof fn counts_each_loss_once(plan: Plan, after: Plan, listed: [Int]) {
  require listed.all_distinct(other => other)
  require every other: Int { listed.has(other) == loses_out(plan, after, other) }
  claim listed.size == loss_count(plan, after)

  // Two lists that have the same ids, and no repeats, are the same size.
  losers = plan.requests.keys().filter(other => loses_out(plan, after, other))
  pigeonhole(listed, other => other, losers)
  pigeonhole(losers, other => other, listed)
}

// An approval can't shut out a colleague's request that shares no day with it.
proof fn spares_other_dates(plan: Plan, after: Plan, id: Int, span: Span, waiting: Request) {
  require (plan.allows(id, span) and after.is_approval_of(plan, id, span)) or identical(after, plan)
  require plan.requests.get(id) is some(asking) and asking.who != waiting.who
  require plan.rota.people.has(waiting.who) and not waiting.asked.overlaps(span)
  claim not is_shut_out(plan.rota, after.rota, waiting)

  if identical(after, plan) { return }
  member = plan.asker(waiting)
  prove every day: Day {
    if not span.has(day) {
      after.rota.depends_on(member, day) == plan.rota.depends_on(member, day)
    }
  }

  prove every part: Span {
    if not part.overlaps(span) {
      after.rota.fits(waiting.who, part) == plan.rota.fits(waiting.who, part)
    }
  }
}
