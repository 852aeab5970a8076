// The order in which requests are judged.
import ./plan { Plan }
import ./request { Refusal }

// The latest of a person's declined requests, and of the earlier refusal that's in their profile.
pub fn last_refusal(plan: Plan, who: Int) -> Refusal? {
  claim every _, request in plan.requests {
    if request.who == who and request.refusal is some(refusal) {
      result is some(last) and last.day >= refusal.day
    }
  }

  claim if plan.rota.people.get(who)?.profile.last_refused is some(day) {
    result is some(last) and last.day >= day
  }

  var refusals = List<Refusal>()
  if plan.rota.people.get(who)?.profile.last_refused is some(day) {
    refusals.push(Refusal { day, turn: 0 })
  }

  for _, request in plan.requests {
    invariant every id, done in plan.requests {
      if not _rest.has(id) and done.who == who and done.refusal is some(seen) { refusals.has(seen) }
    }

    if request.who == who and request.refusal is some(refusal) { refusals.push(refusal) }
  }

  refusals.max_by(refusal => (refusal.day, refusal.turn))
}

// A pending request, and when the person who made it was last refused.
pub data Place { key id: Int, refusal: Refusal? }

// People who were refused most recently come first, and those who never were come last. The sort is
// stable, so requests that tie stay in the order in which they were entered.
pub fn queue(plan: Plan) -> List<Place> {
  claim every id, request in plan.requests {
    if request.status is :pending {
      any place in result { place.id == id }
    }
  }

  claim every place in result { plan.requests.get(place.id)?.status is some(:pending) }
  claim every place in result {
    place.refusal == last_refusal(plan, plan.requests[place.id].who)
  }

  claim every at in 1..result.size {
    if result[at].refusal is some(behind) {
      result[at - 1].refusal is some(ahead) and (ahead.day, ahead.turn) >= (behind.day, behind.turn)
    }
  }

  var places = List<Place>()
  for id, request in plan.requests {
    if request.status is :pending {
      places.push(Place { id, refusal: last_refusal(plan, request.who) })
    }
  }

  places.sorted_by(place => if place.refusal is some(refusal) {
    (0, -refusal.day, -refusal.turn)
  } else {
    (1, 0, 0)
  })
}
