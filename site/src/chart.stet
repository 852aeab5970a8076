// What goes on the wall chart: which weeks it shows, and each person's bars.
import ./days { Day, Span, weekday }
import ./plan { Plan }

const min_weeks = 4
const max_weeks = 9

pub table Kind | label: Str {
  approved     | "Approved"
  waiting      | "Waiting"
  judged       | "This request"
  shut         | "Would lose days"
  extra        | "Extra day"
}

// `id` is the request's, and an extra day has none.
pub data Bar { id: Int?, who: Int, span: Span, kind: Kind }

// A bar for each approved or pending request and each extra day, in the order of their dates.
pub fn bars(plan: Plan) -> List<Bar> {
  var found = List<Bar>()
  for id, request in plan.requests {
    match request.status {
      :approved(span) => found.push(Bar { id, who: request.who, span, kind: :approved })
      :pending => found.push(Bar { id, who: request.who, span: request.asked, kind: :waiting })
      :declined | :withdrawn => {}
    }
  }

  for who, member in plan.rota.people {
    for day in member.extra_days {
      found.push(Bar { id: none, who, span: Span { first: day, last: day }, kind: :extra })
    }
  }

  found.sorted_by(bar => bar.span.first)
}

fn monday_of(day: Day) -> Int { day - weekday(day) }

// Whole weeks that hold all the bars. If that's too many, they begin as near to `from` as they can.
pub fn weeks_shown(all: [Bar], from: Day) -> Span? {
  earliest = monday_of(try all.map(bar => bar.span.first).min())
  end = monday_of(try all.map(bar => bar.span.last).max()) + 7
  length = (end - earliest).clamp(min_weeks * 7, max_weeks * 7)
  first = max(earliest, min(monday_of(from), end - length))
  Span { first: try Day.of(first), last: try Day.of(first + length - 1) }
}
