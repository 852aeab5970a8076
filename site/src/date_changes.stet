// Changing the dates of approved leave. The days that a change adds are held to the rules for an
// approval, and giving up a date has the effect of a withdrawal.
part of plan

// Returns false if the leave isn't approved, or the new dates don't fit.
pub fn Plan.change_dates(edit self, id: Int, span: Span) -> Bool {
  spec before = old @rota
  claim result
    == ((old @requests).get(id) is some(was)
      and was.status is :approved(_)
      and before.fits_instead(was.who, id, span))
  claim if not result { identical(self, old self) }

  // The new dates are both what was asked for and what's approved. The note and the refusal stay.
  claim if result {
    @requests.get(id) == Request { ..(old @requests)[id], asked: span, status: :approved(span) }
  }

  // The rota has the new dates in place of the old, and loses that person's extra days within them.
  claim if result { @rota.is_move_of(before, (old @requests)[id].who, id, span) }

  // No day falls below its required cover, and one that was already short gets no worse.
  claim every need in @rota.needs {
    every day: Day {
      @rota.present(need, day) >= min(@rota.required(need, day), before.present(need, day))
    }
  }

  // The balance isn't overdrawn, or no more than it was.
  claim if result {
    who = (old @requests)[id].who
    @rota.people[who].balance(@rota.closed) >= min(before.people[who].balance(before.closed), 0)
  }

  // If a date is given up, each declined request that then fits returns to the queue. No other
  // request changes.
  claim every other: Int { @requests.has(other) == (old @requests).has(other) }
  claim if result and (old @requests)[id].status is :approved(had) {
    gives_up = had.first < span.first or span.last < had.last
    every other, was in old @requests {
      comes_back = gives_up and was.status is :declined and @rota.fits(was.who, was.asked)
      other == id
        or @requests.get(other)
          == if comes_back { Request { ..was, status: :pending } } else { was }
    }
  }

  // Nobody gains or loses a refusal.
  claim every who: Int {
    every refusal: Refusal {
      is_on_record(self, who, refusal) == is_on_record(old self, who, refusal)
    }
  }

  request = copy (@requests.get(id) else return false)
  earlier = request.granted() else return false
  if not @rota.fits_instead(request.who, id, span) { return false }
  @rota.move_leave(request.who, id, span)
  @requests[id] = Request { ..request, asked: span, status: :approved(span) }
  if not span.contains(earlier) { bring_back(edit @requests, @rota) }
  true
}
