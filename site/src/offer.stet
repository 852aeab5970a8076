// The most that can be given of a request.
import ./days { Day, Span }
import ./person { Person }
import ./rota { Rota }

pub type Offer = whole | part(Span) | nothing

pub fn best_offer(rota: Rota, who: Int, asked: Span) -> Offer {
  require rota.people.has(who)
  claim (result is :whole) == rota.fits(who, asked)
  claim if result is :part(part) { asked.contains(part) and rota.fits(who, part) }

  // No part that fits has more working days than the offer.
  spec member = rota.people[who]
  spec offered = if result is :part(part) { member.cost(part, rota.closed) } else { 0 }
  claim result is :whole or every other: Span {
    if asked.contains(other) and rota.fits(who, other) {
      member.cost(other, rota.closed) <= offered
    }
  }

  // A part is never an empty gesture, and isn't padded with days that are off anyway.
  claim if result is :part(part) { is_in_at_both_ends(rota, member, part) }
  claim never panics
  claim terminates

  if rota.fits(who, asked) { return :whole }
  :part(longest_part(rota, rota.people[who], asked) else return :nothing)
}

// Whether the person can be spared from `from` up to but not including `to`.
spec fn is_spared(rota: Rota, member: Person, from: Int, to: Int) -> Bool {
  every day: Day {
    if from <= day < to { not rota.depends_on(member, day) }
  }
}

// Whether the person would otherwise be at work on both the first and the last day.
spec fn is_in_at_both_ends(rota: Rota, member: Person, part: Span) -> Bool {
  member.is_in_on_usual_day(part.first, rota.closed)
    and member.is_in_on_usual_day(part.last, rota.closed)
}

// A part's length is its working days, so a bare weekend is never offered. Of two parts that are
// equally long, this gives the earlier. It begins and ends on a working day.
fn longest_part(rota: Rota, member: Person, asked: Span) -> Span? {
  spec length = if result is some(part) {
    member.count_usual_days_in(part.first, part.last + 1, rota.closed)
  } else {
    0
  }

  claim length <= rota.days_left(member)
  claim if result is some(part) { is_in_at_both_ends(rota, member, part) }
  claim if result is some(part) {
    asked.contains(part) and is_spared(rota, member, part.first, part.last + 1)
  }

  claim every other: Span {
    if asked.contains(other) and is_spared(rota, member, other.first, other.last + 1) {
      min(
        member.count_usual_days_in(other.first, other.last + 1, rota.closed),
        rota.days_left(member),
      ) <= length
    }
  }

  days_left = rota.days_left(member)
  var best: Span? = none
  var best_length = 0, run_start = asked.first, run_length = 0
  for day in asked.first..asked.last + 1 {
    // The run is the longest stretch that ends here, and the best is the longest so far.
    invariant 0 <= min(run_length, days_left) <= best_length <= days_left
    invariant if run_length > 0 {
      asked.first <= run_start < day
        and member.is_in_on_usual_day(run_start, rota.closed)
        and is_spared(rota, member, run_start, day)
        and run_length == member.count_usual_days_in(run_start, day, rota.closed)
    }

    invariant every from in asked.first..day + 1 {
      if is_spared(rota, member, from, day) {
        member.count_usual_days_in(from, day, rota.closed) <= run_length
      }
    }

    invariant if best is some(part) {
      asked.contains(part)
        and is_spared(rota, member, part.first, part.last + 1)
        and best_length == member.count_usual_days_in(part.first, part.last + 1, rota.closed)
    } else {
      best_length == 0
    }

    // No part that has already ended beats the best, once it's cut down to the balance.
    invariant every other: Span {
      if asked.first <= other.first
          and other.last < day
          and is_spared(rota, member, other.first, other.last + 1) {
        min(member.count_usual_days_in(other.first, other.last + 1, rota.closed), days_left)
          <= best_length
      }
    }

    if rota.depends_on(member, day) {
      run_length = 0
    } else if member.is_in_on_usual_day(day, rota.closed) {
      if run_length == 0 { run_start = day }
      run_length += 1
      if best_length < run_length <= days_left {
        best = Span { first: run_start, last: day }
        best_length = run_length
      }
    }
  }

  best
}
