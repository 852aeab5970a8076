// What one decision would do to the other requests. Each answer comes from making the decision on
// a copy of the plan, so the forecast can't differ from the real thing.
import ./days { Day, Span, earliest_day }
import ./offer { best_offer }
import ./plan { Plan }
import ./request { Request }
import ./rota { Rota }

part proofs/losses

// This is the same plan if the approval wouldn't be allowed. No forecast shows a refusal, so it
// doesn't need today's date.
pub fn after_approving(plan: Plan, id: Int, span: Span) -> Plan {
  claim if plan.allows(id, span) {
    result.is_approval_of(plan, id, span)
  } else {
    identical(result, plan)
  }

  var after = copy plan
  _ = after.approve(id, span, earliest_day)
  after
}

// This is the same plan if the change would be refused.
pub fn after_changing(plan: Plan, id: Int, span: Span) -> Plan {
  var after = copy plan
  _ = after.change_dates(id, span)
  after
}

// A request that fitted in full is shut out if it no longer does. One that fitted only in part is
// shut out if it has lost days, and has none left on offer.
fn is_shut_out(before: Rota, after: Rota, request: Request) -> Bool {
  match best_offer(before, request.who, request.asked) {
    :whole => not after.fits(request.who, request.asked)
    :part(_) => best_offer(after, request.who, request.asked) is :nothing
      and days_denied(after, request) > days_denied(before, request)
    :nothing => false
  }
}

// The pending requests that a decision shuts out.
pub fn shut_out(before: Plan, after: Plan) -> List<Int> {
  claim every id: Int {
    result.has(id)
      == (after.requests.get(id) is some(other)
        and other.status is :pending
        and is_shut_out(before.rota, after.rota, other))
  }

  claim result.all_distinct(id => id)

  var ids = List<Int>()
  for id, other in after.requests {
    if other.status is :pending and is_shut_out(before.rota, after.rota, other) { ids.push(id) }
  }

  ids
}

// Whether a waiting request could be approved in full before a decision but not after it, or has
// lost a part that's longer than whatever the decision itself gave of it, and has no other.
spec fn loses_out(before: Plan, after: Plan, id: Int) -> Bool {
  waiting = after.requests.get(id) else return false
  if waiting.status is not :pending or before.requests.get(id) != waiting { return false }
  if before.allows(id, waiting.asked) { return not after.allows(id, waiting.asked) }

  (member, closed) = (before.asker(waiting), before.rota.closed)
  given = member.cost(waiting.asked, closed) - after.asker(waiting).cost(waiting.asked, closed)
  best_offer(before.rota, waiting.who, waiting.asked) is :part(part)
    and best_offer(after.rota, waiting.who, waiting.asked) is :nothing
    and member.cost(part, closed) > given
}

// Every request that loses out is called shut out, and no other is.
pub proof fn warns_of_every_loss(plan: Plan, id: Int, span: Span, other: Int) {
  claim if after_approving(plan, id, span) returns after and shut_out(plan, after) returns listed {
    listed.has(other) == loses_out(plan, after, other)
  }
}

spec fn loss_count(before: Plan, after: Plan) -> Int {
  before.requests.keys().count(id => loses_out(before, after, id))
}

// How many requests would be shut out by giving this one its best offer.
pub fn shut_out_count(plan: Plan, id: Int) -> Int {
  spec asking = plan.requests[id]
  claim result == match best_offer(plan.rota, asking.who, asking.asked) {
    :whole => loss_count(plan, after_approving(plan, id, asking.asked))
    :part(part) => loss_count(plan, after_approving(plan, id, part))
    :nothing => 0
  }

  request = plan.requests[id]
  span = match best_offer(plan.rota, request.who, request.asked) {
    :whole => request.asked
    :part(part) => part
    :nothing => return 0
  }

  // Every line of the queue has a count, so this skips the requests that can't be affected.
  after = after_approving(plan, id, span)
  var listed = List<Int>()
  for other, waiting in after.requests {
    invariant listed.all_distinct(seen => seen)
    invariant every seen: Int {
      listed.has(seen) == (not _rest.has(seen) and loses_out(plan, after, seen))
    }

    if waiting.status is not :pending { continue }
    if waiting.who != request.who and not waiting.asked.overlaps(span) {
      proof spares_other_dates(plan, after, id, span, waiting)
      continue
    }

    if is_shut_out(plan.rota, after.rota, waiting) { listed.push(other) }
  }

  proof counts_each_loss_once(plan, after, listed)
  listed.size
}

// The pending requests that already fitted only in part, and would be left with a smaller one.
pub fn squeezed(before: Plan, after: Plan) -> List<Int> {
  claim every id: Int {
    result.has(id)
      == (after.requests.get(id) is some(other)
        and other.status is :pending
        and not before.rota.fits(other.who, other.asked)
        and best_offer(after.rota, other.who, other.asked) is not :nothing
        and days_denied(after.rota, other) > days_denied(before.rota, other))
  }

  var ids = List<Int>()
  for id, other in after.requests {
    if other.status is not :pending or before.rota.fits(other.who, other.asked) { continue }
    if best_offer(after.rota, other.who, other.asked) is :nothing { continue }
    if days_denied(after.rota, other) > days_denied(before.rota, other) { ids.push(id) }
  }

  ids
}

// A colleague's request that had something on offer, and is left with nothing, is called shut out.
pub proof fn warns_when_nothing_is_left(plan: Plan, id: Int, span: Span, other: Int) {
  require plan.requests.has(id) and plan.requests.has(other)

  spec waiting = plan.requests[other]

  require waiting.status is :pending and waiting.who != plan.requests[id].who
  require best_offer(plan.rota, waiting.who, waiting.asked) is not :nothing

  claim if after_approving(plan, id, span) returns after and shut_out(plan, after) returns listed {
    if best_offer(after.rota, waiting.who, waiting.asked) is :nothing { listed.has(other) }
  }
}

// Nor does a change of dates take a colleague by surprise. Their request is called shut out if it
// no longer fits in full, or is left with nothing, and otherwise is listed if its offer shrinks.
pub proof fn warns_before_a_change(plan: Plan, id: Int, span: Span, other: Int) {
  require plan.requests.has(id) and plan.requests.has(other)

  spec waiting = plan.requests[other]

  require waiting.status is :pending and waiting.who != plan.requests[id].who

  claim if after_changing(plan, id, span) returns after
      and shut_out(plan, after) returns shut
      and squeezed(plan, after) returns cut {
    match (
      best_offer(plan.rota, waiting.who, waiting.asked),
      best_offer(after.rota, waiting.who, waiting.asked),
    ) {
      (:whole, :part(_) | :nothing) | (:part(_), :nothing) => shut.has(other)
      (:part(had), :part(has)) => {
        (member, closed) = (plan.asker(waiting), plan.rota.closed)
        not shut.has(other)
          and cut.has(other) == (member.cost(has, closed) < member.cost(had, closed))
      }
      else => not shut.has(other)
    }
  }
}

// The days of a request that the person would still have to work, if they got its best offer.
fn days_denied(rota: Rota, request: Request) -> Int {
  rota.people[request.who].cost(request.asked, rota.closed) - days_on_offer(rota, request)
}

// The most working days that a request could be given.
pub fn days_on_offer(rota: Rota, request: Request) -> Int {
  member = rota.people[request.who]
  match best_offer(rota, request.who, request.asked) {
    :whole => member.cost(request.asked, rota.closed)
    :part(part) => member.cost(part, rota.closed)
    :nothing => 0
  }
}

// The declined requests that withdrawing this one would return to the queue.
pub fn brought_back(plan: Plan, id: Int) -> List<Int> {
  var after = copy plan
  after.withdraw(id)
  returning(plan, after)
}

// The declined requests that a decision returns to the queue.
pub fn returning(before: Plan, after: Plan) -> List<Int> {
  before.requests.keys()
    .filter(id => before.requests[id].status is :declined and after.requests[id].status is :pending)
}
