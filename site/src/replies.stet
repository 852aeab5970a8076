// Drafts one message for each person, about all of their requests and extra days.
import ./days { Day }
import ./margin { Obstacle }
import ./person { Person }
import ./plan { Plan }
import ./request { Request }
import ./words

pub data Reply { key who: Int, name: Text, paragraphs: List<Text> }

pub fn Reply.message(self) -> Text { @paragraphs.join("\n\n") }

// There's no reply for someone until one of their requests has been decided, or they have an extra
// day.
spec fn is_owed_a_reply(plan: Plan, who: Int, member: Person) -> Bool {
  not member.extra_days.is_empty()
    or any _, request in plan.requests { request.who == who and request.status is not :pending }
}

pub fn drafts(plan: Plan) -> List<Reply> {
  claim every who, member in plan.rota.people {
    is_owed_a_reply(plan, who, member) == any reply in result { reply.who == who }
  }

  // Each reply goes to its own person, and ends with their real balance, unless they're a temp.
  claim result.all_distinct(reply => reply.who)
  claim every reply in result {
    plan.rota.people.get(reply.who) is some(member)
      and reply.name == member.profile.name
      and if not member.profile.is_temp() {
        reply.paragraphs.last() == state_balance(
          member.days_taken(plan.rota.closed).size,
          member.balance(plan.rota.closed),
        )
      }
  }

  var replies = List<Reply>()
  for who, member in plan.rota.people {
    invariant every other, done in plan.rota.people {
      (any reply in replies { reply.who == other })
        == (not _rest.has(other) and is_owed_a_reply(plan, other, done))
    }

    theirs = plan.requests.values().filter(request => request.who == who)
    if theirs.all(request => request.status is :pending) and member.extra_days.is_empty() {
      continue
    }

    var paragraphs: List<Text> = ["Hi {member.profile.name.cut(' ').0},"]
    for request in theirs.sorted_by(request => request.asked.first) {
      paragraphs.push(answer(plan, request))
    }

    if not member.extra_days.is_empty() { paragraphs.push(thank_for(member.extra_days)) }
    if not member.profile.is_temp() {
      (used, left) = (member.days_taken(plan.rota.closed).size, member.balance(plan.rota.closed))
      paragraphs.push(state_balance(used, left))
    }

    replies.push(Reply { who, name: member.profile.name, paragraphs })
  }

  replies
}

// `locale.list` would need a browser, which the rules do without.
fn thank_for(extra_days: [Day]) -> Text {
  dates = extra_days.sorted().map(words.in_full)
  earlier = dates[..dates.size - 1].join(", ")
  "Thank you for agreeing to work on {earlier}{if dates.size > 1 { " and " } else { "" }}{dates[dates.size - 1]}."
}

fn state_balance(used: Int, left: Int) -> Text {
  if used == 0 { return "Your balance is still {words.days(left)}." }
  "In all, that takes {words.days(used)} off your balance, and leaves {left}."
}

const exception = ", apart from the days approved here."

// Whether the person's reply approves some date that this request asked for.
spec fn is_partly_given(plan: Plan, request: Request) -> Bool {
  any _, other in plan.requests {
    other.who == request.who and other.status is :approved(span) and span.overlaps(request.asked)
  }
}

// The reasons come from the plan as it is now, so a draft never gives one that's no longer true.
fn answer(plan: Plan, request: Request) -> Text {
  // A reply never refuses a day that it approves.
  claim if request.status is not :approved(_) and is_partly_given(plan, request) {
    result.contains(exception)
  }

  asked = words.dates_with_year(request.asked)
  reasons = margin.obstacles(plan.rota, plan.asker(request), request.asked)
    .map(obstacle => " {explain(obstacle)}")
    .join("")
  match request.status {
    :approved(span) if span == request.asked => "Your leave for {asked} is approved. Enjoy it!"
    :approved(span) =>
      "I can't give you all of {asked}, but {words.dates(span)} is approved.{reasons}"
    :declined => "I'm sorry, but I can't approve {asked}.{reasons}"
    :withdrawn => "The leave from your request for {asked} has been withdrawn."
    :pending => "I haven't decided about {asked} yet."
  }
}

fn explain(obstacle: Obstacle) -> Text {
  match obstacle {
    :cover(thin) => {
      lacking = if thin.skill is some(skill) { "{skill} cover" } else { "people" }
      "We'd be short of {lacking} on {words.with_weekday(thin.day)}."
    }
    :balance(_) => "It needs more days than you have left."
  }
}
