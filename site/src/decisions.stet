// Approving, declining and withdrawing. Each does nothing to a request that's in the wrong state,
// as one may be if another tab has just decided it.
part of plan

// Whether `span` can be approved for this request now.
pub spec fn Plan.allows(self, id: Int, span: Span) -> Bool {
  @requests.get(id) is some(asking) and asking.is_open_to(span) and @rota.fits(asking.who, span)
}

// Whether this plan is `before` with that one approval made, and nothing else changed but that
// request's refusal, and the extra days that its person had within the leave.
pub spec fn Plan.is_approval_of(self, before: Plan, id: Int, span: Span) -> Bool {
  before.requests.get(id) is some(was)
    and @requests.get(id)
      == Request { ..was, status: :approved(span), refusal: @requests.get(id)?.refusal }
    and agree_except(@requests, before.requests, id)
    and has_same_cover(@rota, before.rota)
    and agree_except(@rota.people, before.rota.people, was.who)
    and @asker(was).profile == before.asker(was).profile
    and @asker(was).extra_days == before.asker(was).extra_days.filter(day => not span.has(day))
    and @asker(was).leave.get(id) == span
    and agree_except(@asker(was).leave, before.asker(was).leave, id)
    and @rota.is_staffed_as(before.rota, span)
}

// Whether a refusal is dated today, and is later in its day than any that this plan has.
spec fn Plan.is_newest(self, refusal: Refusal, today: Day) -> Bool {
  refusal.day == today
    and (every _, other in @requests {
      if other.refusal is some(earlier) { earlier.turn < refusal.turn }
    })
    and every _, member in @rota.people {
      if member.refusal_turn is some(turn) { turn < refusal.turn }
    }
}

// Approves `span`, which is all of the request or a part of it. Returns false if it doesn't fit.
pub fn Plan.approve(edit self, id: Int, span: Span, today: Day) -> Bool {
  spec before = old @rota
  claim result == (old self).allows(id, span)
  claim if result { @is_approval_of(old self, id, span) } else { identical(self, old self) }

  // No part of a pending request is turned down if it fits.
  claim if (old @requests).get(id) is some(asking)
      and asking.status is :pending
      and asking.asked.first <= span.first
      and span.last <= asking.asked.last {
    result == before.fits(asking.who, span)
  }

  // No day falls below its required cover, and one that was already short gets no worse.
  claim every need in @rota.needs {
    every day: Day {
      @rota.present(need, day) >= min(@rota.required(need, day), before.present(need, day))
    }
  }

  // The balance falls by the days that would have been worked, and is never overdrawn.
  claim if result {
    who = @requests[id].who
    had = before.people[who].balance(before.closed)
    has = @rota.people[who].balance(before.closed)
    has == had - before.people[who].cost(span, before.closed) and has >= min(had, 0)
  }

  // It records a refusal exactly if it gives fewer than half of the working days that were asked
  // for, and weren't leave already.
  claim if result {
    was = (old @requests)[id]
    given =
      before.people[was.who].balance(before.closed) - @rota.people[was.who].balance(before.closed)
    wanted =
      before.people[was.who].count_usual_days_in(was.asked.first, was.asked.last + 1, before.closed)
    if given < wanted - given {
      @requests[id].refusal is some(latest) and (old self).is_newest(latest, today)
    } else {
      @requests[id].refusal == was.refusal
    }
  }

  // Nobody jumps the queue by getting all that they asked for.
  claim if result and span == @requests[id].asked {
    @requests[id].refusal == (old @requests)[id].refusal
  }

  request = copy (@requests.get(id) else return false)
  if not (request.is_open_to(span) and @rota.fits(request.who, span)) { return false }
  given = @asker(request).cost(span, @rota.closed)
  wanted = @asker(request).cost(request.asked, @rota.closed)
  @rota.grant(request.who, id, span)
  @requests[id].status = :approved(span)
  if 2 * given < wanted { @record_refusal(id, today) }
  true
}

fn Plan.record_refusal(edit self, id: Int, today: Day) {
  @requests[id].refusal = Refusal { day: today, turn: @next_number }
  @next_number += 1
}

// Declining records a refusal.
pub fn Plan.decline(edit self, id: Int, today: Day) {
  claim identical(@rota, old @rota)
  claim agree_except(@requests, old @requests, id)
  claim if (old @requests).get(id) is some(was) and was.status is :pending {
    @requests.get(id)?.refusal is some(latest)
      and @requests[id] == Request { ..was, status: :declined, refusal: latest }
      and (old self).is_newest(latest, today)
  } else {
    identical(self, old self)
  }

  request = @requests.get(id) else return
  if request.status is not :pending { return }
  @requests[id].status = :declined
  @record_refusal(id, today)
}

// Takes approved leave back. Each declined request that now fits returns to the queue.
pub fn Plan.withdraw(edit self, id: Int) {
  spec was_approved = (old @requests).get(id)?.status is some(:approved(_))
  claim has_same_cover(@rota, old @rota)
  claim every who, member in old @rota.people { @rota.people.get(who)?.profile == member.profile }

  // No booking is cancelled, and none is restored.
  claim every who, member in old @rota.people {
    @rota.people.get(who)?.extra_days == member.extra_days
  }

  claim if was_approved {
    @requests.get(id) == Request { ..(old @requests)[id], status: :withdrawn }
  } else {
    identical(self, old self)
  }

  claim every other, _ in @requests { (old @requests).has(other) }
  claim if was_approved {
    every other, was in old @requests {
      comes_back = was.status is :declined and @rota.fits(was.who, was.asked)
      other == id
        or @requests.get(other)
          == if comes_back { Request { ..was, status: :pending } } else { was }
    }
  }

  request = copy (@requests.get(id) else return)
  if request.status is not :approved(_) { return }
  @rota.people[request.who].leave.swap_remove(id)
  @requests[id].status = :withdrawn
  bring_back(edit @requests, @rota)
}

// Each request is tried by itself, so two that come back may be competing for the same days.
fn bring_back(edit requests: Map<Int, Request>, rota: Rota) {
  claim every id: Int { requests.has(id) == (old requests).has(id) }
  claim every id, was in old requests {
    comes_back = was.status is :declined and rota.fits(was.who, was.asked)
    requests.get(id) == if comes_back { Request { ..was, status: :pending } } else { was }
  }

  for _, edit request in requests {
    if request.status is :declined and rota.fits(request.who, request.asked) {
      request.status = :pending
    }
  }
}

// Puts a declined or withdrawn request back in the queue, whether or not it fits. Its refusal
// stays.
pub fn Plan.reopen(edit self, id: Int) {
  claim identical(@rota, old @rota)
  claim agree_except(@requests, old @requests, id)
  claim if (old @requests).get(id) is some(was) and was.status is :declined | :withdrawn {
    @requests.get(id) == Request { ..was, status: :pending }
  } else {
    identical(self, old self)
  }

  if @requests.get(id)?.status is some(:declined | :withdrawn) { @requests[id].status = :pending }
}
