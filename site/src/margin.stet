// How close someone's leave would bring each day to its minimum cover.
import ./days { Day, Span, weekday }
import ./person { Person }
import ./rota { Need, Rota }

// One kind of cover on one day. `left` is how many would be in once the person had gone.
pub data Margin { day: Day, skill: Text?, left: Int, required: Int }

pub fn Margin.spare(self) -> Int { @left - @required }

// Whether the person is part of some cover that's needed on this day.
fn provides(rota: Rota, member: Person, need: Need, day: Day) -> Bool {
  member.is_in_on_usual_or_extra_day(day, rota.closed)
    and need.counts(member)
    and rota.required(need, day) > 0
}

fn margin_for(rota: Rota, need: Need, day: Day) -> Margin {
  Margin {
    day,
    skill: need.skill,
    left: rota.present(need, day) - 1,
    required: rota.required(need, day),
  }
}

spec fn is_margin_of(rota: Rota, member: Person, span: Span, margin: Margin) -> Bool {
  span.has(margin.day) and any need in rota.needs {
    provides(rota, member, need, margin.day) and margin == margin_for(rota, need, margin.day)
  }
}

// A margin for each kind of cover that the person provides, on each day of the span.
fn margins(rota: Rota, member: Person, span: Span) -> List<Margin> {
  claim every margin in result { is_margin_of(rota, member, span, margin) }
  claim every day in span.first..span.last + 1 {
    every need in rota.needs {
      if provides(rota, member, need, day) { result.has(margin_for(rota, need, day)) }
    }
  }

  var found = List<Margin>()
  for day in span.first..span.last + 1 {
    for need in rota.needs {
      if provides(rota, member, need, day) { found.push(margin_for(rota, need, day)) }
    }
  }

  found
}

// The day with the fewest people to spare, and the earliest if several tie. It's none if no cover
// involves this person during the span.
pub fn thinnest(rota: Rota, member: Person, span: Span) -> Margin? {
  claim if result is some(margin) { is_margin_of(rota, member, span, margin) }
  claim every day in span.first..span.last + 1 {
    every need in rota.needs {
      if provides(rota, member, need, day) {
        result is some(margin)
          and margin.spare() <= rota.present(need, day) - 1 - rota.required(need, day)
      }
    }
  }

  margins(rota, member, span).min_by(margin => margin.spare())
}

// Why some leave doesn't fit.
pub type Obstacle = cover(Margin) | balance(days_left: Int)

pub fn obstacles(rota: Rota, member: Person, span: Span) -> List<Obstacle> {
  spec balance = max(member.balance(rota.closed), 0)
  claim every left: Int {
    result.has(:balance(left)) == (left == balance and member.cost(span, rota.closed) > balance)
  }

  claim every margin: Margin {
    result.has(:cover(margin))
      == (thinnest(rota, member, span) == margin and margin.left < margin.required)
  }

  var found = List<Obstacle>()
  if thinnest(rota, member, span) is some(margin) and margin.spare() < 0 {
    found.push(:cover(margin))
  }

  days_left = rota.days_left(member)
  if member.cost(span, rota.closed) > days_left { found.push(:balance(days_left)) }
  found
}

// Nobody is given a reason against leave that fits, or left without one if it doesn't.
pub proof fn explains_every_misfit(rota: Rota, who: Int, span: Span) {
  require rota.people.has(who)
  claim obstacles(rota, rota.people[who], span).is_empty() == rota.fits(who, span)
}

// Why the leave for one request can't have these dates instead.
pub fn obstacles_to_change(
  rota: Rota,
  member: Person,
  request_id: Int,
  span: Span,
) -> List<Obstacle> {
  var found = obstacles(rota, member, span).filter(obstacle => obstacle is :cover(_))
  if member.with_leave(request_id, span).balance(rota.closed)
      < min(member.balance(rota.closed), 0) {
    found.push(:balance(rota.days_left(member)))
  }

  found
}

// The same goes for a change of dates.
pub proof fn explains_every_refused_change(rota: Rota, who: Int, request_id: Int, span: Span) {
  require rota.people.has(who)
  claim obstacles_to_change(rota, rota.people[who], request_id, span).is_empty()
    == rota.fits_instead(who, request_id, span)
}

// Whether the person is on leave from some cover that's below its minimum on this day.
spec fn leaves_short(rota: Rota, member: Person, day: Day) -> Bool {
  member.usually_works(day, rota.closed) and member.is_away(day) and any need in rota.needs {
    need.counts(member) and rota.present(need, day) < need.minimum[weekday(day)]
  }
}

// The days from today on which someone's leave adds to a shortage. An approval can't cause one, but
// a later change to the team or to the minimums can.
pub fn short_days(rota: Rota, today: Day) -> List<Day> {
  claim every day: Day {
    result.has(day)
      == (day >= today and any _, member in rota.people { leaves_short(rota, member, day) })
  }

  var short = List<Day>()
  for _, member in rota.people {
    invariant every day: Day {
      short.has(day)
        == any who, done in rota.people { not _rest.has(who) and leaves_short(rota, done, day) }
    }

    spec earlier = short
    taken = member.days_taken(rota.closed)
    for at, day in taken {
      invariant every other: Day {
        short.has(other)
          == (earlier.has(other) or (taken[..at].has(other) and leaves_short(rota, member, other)))
      }

      is_missed = rota.needs.any(
        need => need.counts(member) and rota.present(need, day) < rota.required(need, day)
      )
      if is_missed and not short.has(day) { short.push(day) }
    }
  }

  short.filter(day => day >= today).sorted()
}
