// The order in which requests are judged.
import ./plan { Plan }
import ./request { Refusal }

// A person's record has the refusal of each request of theirs, and any that's in their profile.
pub spec fn is_on_record(plan: Plan, who: Int, refusal: Refusal) -> Bool {
  plan.rota.people.get(who)?.profile_refusal() == refusal
    or any _, request in plan.requests { request.who == who and request.refusal == refusal }
}

// The latest refusal on a person's record, or none if they have never been refused.
pub fn last_refusal(plan: Plan, who: Int) -> Refusal? {
  claim if result is some(last) { is_on_record(plan, who, last) }
  claim every refusal: Refusal {
    if is_on_record(plan, who, refusal) {
      result is some(last) and (last.day, last.turn) >= (refusal.day, refusal.turn)
    }
  }

  var refusals = List<Refusal>()
  if plan.rota.people.get(who)?.profile_refusal() is some(refusal) { refusals.push(refusal) }
  for _, request in plan.requests {
    invariant every found in refusals { is_on_record(plan, who, found) }
    invariant every id, done in plan.requests {
      if not _rest.has(id) and done.who == who and done.refusal is some(seen) { refusals.has(seen) }
    }

    if request.who == who and request.refusal is some(refusal) { refusals.push(refusal) }
  }

  refusals.max_by(refusal => (refusal.day, refusal.turn))
}

// A pending request, and when the person who made it was last refused.
pub data Place { key id: Int, refusal: Refusal? }

// People who were refused most recently come first, and those who never were come last. Requests
// that tie go by their ids, which is the order in which they were entered.
spec fn Place.goes_before(self, other: Place) -> Bool {
  if @refusal == other.refusal { return @id < other.id }
  behind = other.refusal else return true
  @refusal is some(ahead) and (ahead.day, ahead.turn) > (behind.day, behind.turn)
}

// Each pending request once, in that order.
pub fn queue(plan: Plan) -> List<Place> {
  claim every id, request in plan.requests {
    if request.status is :pending {
      any place in result { place.id == id }
    }
  }

  claim result.all_distinct(place => place.id)
  claim every place in result { plan.requests.get(place.id)?.status is some(:pending) }
  claim every place in result {
    place.refusal == last_refusal(plan, plan.requests[place.id].who)
  }

  claim every later in 0..result.size {
    every earlier in 0..later { result[earlier].goes_before(result[later]) }
  }

  var places = List<Place>()
  for id, request in plan.requests {
    invariant places.all_distinct(place => place.id)
    invariant every place in places {
      not _rest.has(place.id)
        and plan.requests.get(place.id) is some(waiting)
        and waiting.status is :pending
        and place.refusal == last_refusal(plan, waiting.who)
    }

    if request.status is :pending {
      places.push(Place { id, refusal: last_refusal(plan, request.who) })
    }
  }

  places.sorted_by(place => if place.refusal is some(refusal) {
    (0, -refusal.day, -refusal.turn, place.id)
  } else {
    (1, 0, 0, place.id)
  })
}

// A change that only removes requests, and keeps everyone's last refusal, leaves the rest of the
// queue in the same order. `Plan.delete_request` claims both.
pub proof fn keeps_its_order(before: Plan, after: Plan, ahead: Int, behind: Int) {
  require every id, request in after.requests { before.requests.get(id) == request }
  require every who: Int { last_refusal(after, who) == last_refusal(before, who) }
  claim if queue(before) returns was
      and queue(after) returns now
      and 0 <= ahead < behind < now.size {
    every first, one in was {
      every second, other in was {
        if one.id == now[ahead].id and other.id == now[behind].id { first < second }
      }
    }
  }
}
