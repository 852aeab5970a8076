// Why new leave lowers a balance by exactly what `cost` says.
part of person

// The days that `count_usual_days_in` counts.
spec fn Person.usual_days_in(self, from: Int, to: Int, closed: [Day]) -> List<Day> {
  decreases to - from
  claim result.size == @count_usual_days_in(from, to, closed)
  claim every day: Day {
    result.has(day) == (from <= day < to and @is_in_on_usual_day(day, closed))
  }

  claim result.all_distinct(day => day)

  if to <= from { return [] }
  earlier = @usual_days_in(from, to - 1, closed)
  if Day.of(to - 1) is some(day) and @is_in_on_usual_day(day, closed) {
    earlier + [day]
  } else {
    earlier
  }
}

pub proof fn balance_falls_by_cost(before: Person, after: Person, span: Span, closed: [Day]) {
  require after.profile == before.profile
  require every day: Day { after.is_away(day) == (before.is_away(day) or span.has(day)) }
  claim after.balance(closed) == before.balance(closed) - before.cost(span, closed)

  // Two lists that have the same days, and no repeats, are the same size.
  expected = before.days_taken(closed) + before.usual_days_in(span.first, span.last + 1, closed)
  pigeonhole(expected, day => day, after.days_taken(closed))
  pigeonhole(after.days_taken(closed), day => day, expected)
}
