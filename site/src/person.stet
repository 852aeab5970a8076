// One person's working days, extra days, leave and balance.
import json { Json }
import ./days { Day, Span, max_span_days, weekday }
import ./request { Refusal }

part proofs/balance

pub type Allowance = Int where 0 <= it <= 999, "Enter a whole number from 0 to 999."

// What the team lead enters about someone. `pattern` says which weekdays they work, from Monday,
// and `allowance` is their balance before any of the leave that's approved here.
pub data Profile is Json {
  name: Text,
  pattern: [Bool; 7] = [true, true, true, true, true, false, false],
  skills: List<Text> = [],
  allowance: Allowance = 20,
  last_refused: Day? = none,
}

pub fn Profile.is_temp(self) -> Bool { @pattern == [false; 7] }

// `leave` has each approved span, under the id of its request. The spans may overlap.
// `refusal_turn` goes with the profile's `last_refused`, if that came from a deleted request.
// `extra_days` are the dates outside their pattern that they're booked to work.
pub data Person is Json {
  profile: Profile,
  leave: Map<Int, Span> = Map(),
  refusal_turn: Int? = none,
  extra_days: List<Day> = [],
}

// A date that was typed counts as the earliest refusal of its day.
pub fn Person.profile_refusal(self) -> Refusal? {
  Refusal { day: try @profile.last_refused, turn: @refusal_turn else 0 }
}

// Puts a refusal in the profile, unless a later one is there.
pub fn Person.keep_refusal(edit self, refusal: Refusal) {
  if @profile_refusal() is some(kept) and (kept.day, kept.turn) > (refusal.day, refusal.turn) {
    return
  }

  @profile.last_refused = refusal.day
  @refusal_turn = refusal.turn
}

// Whether the pattern has this day, whatever leave or extra days there are. Nobody works on a day
// when the whole workplace is `closed`.
pub fn Person.usually_works(self, day: Day, closed: [Day]) -> Bool {
  @profile.pattern[weekday(day)] and not closed.has(day)
}

pub fn Person.is_away(self, day: Day) -> Bool {
  claim result == any _, span in @leave { span.first <= day <= span.last }

  @leave.any((_, span) => span.has(day))
}

// Someone who's on leave isn't in. Costs and lengths count these days.
pub fn Person.is_in_on_usual_day(self, day: Day, closed: [Day]) -> Bool {
  @usually_works(day, closed) and not @is_away(day)
}

// Cover counts these days.
pub fn Person.is_in_on_usual_or_extra_day(self, day: Day, closed: [Day]) -> Bool {
  (@profile.pattern[weekday(day)] or @extra_days.has(day))
    and not closed.has(day)
    and not @is_away(day)
}

// The extra days that leave over `span` would cancel, by date.
pub fn Person.extra_days_in(self, span: Span) -> List<Day> {
  claim every day: Day { result.has(day) == (@extra_days.has(day) and span.has(day)) }

  @extra_days.filter(day => span.has(day)).sorted()
}

// Why someone can't be booked for an extra day.
pub type Objection = closed | on_leave | usual_day | booked_already

pub fn Person.objection_to(self, day: Day, closed: [Day]) -> Objection? {
  if closed.has(day) { return :closed }
  if @is_away(day) { return :on_leave }
  if @profile.pattern[weekday(day)] { return :usual_day }
  if @extra_days.has(day) { return :booked_already }
  none
}

// The days that come off the balance: those that would have been worked, each exactly once.
pub fn Person.days_taken(self, closed: [Day]) -> List<Day> {
  claim every day: Day {
    result.has(day) == (@usually_works(day, closed) and @is_away(day))
  }

  // Nobody pays for a public holiday, or for a weekday that they never work.
  claim every day in result { not closed.has(day) and @profile.pattern[weekday(day)] }

  claim result.all_distinct(day => day)
  claim never panics
  claim terminates

  var taken = List<Day>()
  for _, span in @leave {
    invariant taken.size <= (@leave.size - _rest.size()) * max_span_days

    @add_working_days(edit taken, span, closed)
  }

  taken
}

fn Person.add_working_days(self, edit taken: List<Day>, span: Span, closed: [Day]) {
  claim every day: Day {
    taken.has(day) == ((old taken).has(day) or (span.has(day) and @usually_works(day, closed)))
  }

  claim taken.size <= old taken.size + max_span_days
  claim if (old taken).all_distinct(day => day) { taken.all_distinct(day => day) }

  for day in span.first..span.last + 1 {
    if @usually_works(day, closed) and not taken.has(day) { taken.push(day) }
  }
}

pub fn Person.balance(self, closed: [Day]) -> Int { @profile.allowance - @days_taken(closed).size }

// This person, with these dates as one request's leave. That cancels their extra days within them.
pub fn Person.with_leave(self, request_id: Int, span: Span) -> Person {
  claim result.profile == @profile and result.refusal_turn == @refusal_turn
  claim result.extra_days == @extra_days.filter(day => not span.has(day))
  claim every id: Int {
    result.leave.get(id) == if id == request_id { some(span) } else { @leave.get(id) }
  }

  var changed = copy self
  changed.leave[request_id] = span
  changed.extra_days.retain(day => not span.has(day))
  changed
}

// On how many usual days the person is in, from `from` up to but not including `to`.
pub spec fn Person.count_usual_days_in(self, from: Int, to: Int, closed: [Day]) -> Int {
  decreases to - from
  claim 0 <= result <= max(to - from, 0)

  if to <= from { return 0 }
  is_counted = Day.of(to - 1) is some(day) and @is_in_on_usual_day(day, closed)
  @count_usual_days_in(from, to - 1, closed) + Int(is_counted)
}

// What leave over `span` would take off the balance. Days that are already off cost nothing.
pub fn Person.cost(self, span: Span, closed: [Day]) -> Int {
  claim result == @count_usual_days_in(span.first, span.last + 1, closed)

  var cost = 0
  for day in span.first..span.last + 1 {
    if @is_in_on_usual_day(day, closed) { cost += 1 }
  }

  cost
}

// The days in a span that the person would work, whether or not they have leave for them.
pub fn Person.working_days(self, span: Span, closed: [Day]) -> Int {
  var worked = List<Day>()
  @add_working_days(edit worked, span, closed)
  worked.size
}
