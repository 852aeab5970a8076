// What one decision would do to the other requests. Each answer comes from making the decision on
// a copy of the plan, so the forecast can't differ from the real thing.
import ./days { Span }
import ./offer { best_offer }
import ./plan { Plan }
import ./request { Request }
import ./rota { Rota }

part proofs/losses

// This is the same plan if the approval wouldn't be allowed.
pub fn after_approving(plan: Plan, id: Int, span: Span) -> Plan {
  claim if plan.allows(id, span) {
    result.is_approval_of(plan, id, span)
  } else {
    identical(result, plan)
  }

  var after = copy plan
  _ = after.approve(id, span)
  after
}

// The pending requests that fitted in full before a decision, and don't after it.
pub fn shut_out(before: Plan, after: Plan) -> List<Int> {
  claim every id: Int {
    result.has(id)
      == (after.requests.get(id) is some(other)
        and other.status is :pending
        and before.rota.fits(other.who, other.asked)
        and not after.rota.fits(other.who, other.asked))
  }

  claim result.all_distinct(id => id)

  var ids = List<Int>()
  for id, other in after.requests {
    if other.status is not :pending or after.rota.fits(other.who, other.asked) { continue }
    if before.rota.fits(other.who, other.asked) { ids.push(id) }
  }

  ids
}

// Whether another waiting request could be approved in full now, but not after this approval.
spec fn loses_out(plan: Plan, id: Int, span: Span, other: Int) -> Bool {
  other != id
    and plan.requests.get(other) is some(waiting)
    and waiting.status is :pending
    and plan.allows(other, waiting.asked)
    and not after_approving(plan, id, span).allows(other, waiting.asked)
}

// Every request that stops fitting in full is called shut out, and no other is.
pub proof fn warns_of_every_loss(plan: Plan, id: Int, span: Span, other: Int) {
  claim shut_out(plan, after_approving(plan, id, span)).has(other)
    == loses_out(plan, id, span, other)
}

spec fn loss_count(plan: Plan, id: Int, span: Span) -> Int {
  plan.requests.keys().count(other => loses_out(plan, id, span, other))
}

// How many requests would be shut out by giving this one its best offer.
pub fn shut_out_count(plan: Plan, id: Int) -> Int {
  spec asking = plan.requests[id]
  claim result == match best_offer(plan.rota, asking.who, asking.asked) {
    :whole => loss_count(plan, id, asking.asked)
    :part(part) => loss_count(plan, id, part)
    :nothing => 0
  }

  request = plan.requests[id]
  span = match best_offer(plan.rota, request.who, request.asked) {
    :whole => request.asked
    :part(part) => part
    :nothing => return 0
  }

  listed = shut_out(plan, after_approving(plan, id, span))
  proof counts_each_loss_once(plan, id, span, listed)
  listed.size
}

// The pending requests that already fitted only in part, and would be left with even less.
pub fn squeezed(before: Plan, after: Plan) -> List<Int> {
  claim every id: Int {
    result.has(id)
      == (after.requests.get(id) is some(other)
        and other.status is :pending
        and not before.rota.fits(other.who, other.asked)
        and days_denied(after.rota, other) > days_denied(before.rota, other))
  }

  var ids = List<Int>()
  for id, other in after.requests {
    if other.status is not :pending or before.rota.fits(other.who, other.asked) { continue }
    if days_denied(after.rota, other) > days_denied(before.rota, other) { ids.push(id) }
  }

  ids
}

// A colleague's request that had something on offer, and is left with nothing, is called shut out.
pub proof fn warns_when_nothing_is_left(plan: Plan, id: Int, span: Span, other: Int) {
  require plan.requests.has(id) and plan.requests.has(other)

  spec waiting = plan.requests[other]

  require waiting.status is :pending and waiting.who != plan.requests[id].who
  require best_offer(plan.rota, waiting.who, waiting.asked) is not :nothing

  claim if after_approving(plan, id, span) returns after {
    if best_offer(after.rota, waiting.who, waiting.asked) is :nothing {
      shut_out(plan, after).has(other)
    }
  }
}

// The days of a request that the person would still have to work, if they got its best offer.
fn days_denied(rota: Rota, request: Request) -> Int {
  rota.people[request.who].cost(request.asked, rota.closed) - days_on_offer(rota, request)
}

// The most working days that a request could be given.
pub fn days_on_offer(rota: Rota, request: Request) -> Int {
  member = rota.people[request.who]
  match best_offer(rota, request.who, request.asked) {
    :whole => member.cost(request.asked, rota.closed)
    :part(part) => member.cost(part, rota.closed)
    :nothing => 0
  }
}

// The declined requests that withdrawing this one would return to the queue.
pub fn brought_back(plan: Plan, id: Int) -> List<Int> {
  var after = copy plan
  after.withdraw(id)
  plan.requests.keys().filter(
    other => plan.requests[other].status is :declined and after.requests[other].status is :pending
  )
}
