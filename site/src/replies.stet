// Drafts one message for each person, about all of their requests and extra days.
import ./days { Day, Span }
import ./margin { Obstacle }
import ./person { Person }
import ./plan { Plan }
import ./request { Request }
import ./words

pub data Reply { key who: Int, name: Text, paragraphs: List<Text> }

pub fn Reply.message(self) -> Text { @paragraphs.join("\n\n") }

// There's no reply for someone until one of their requests has been decided, or they have an extra
// day.
spec fn is_owed_a_reply(plan: Plan, who: Int, member: Person) -> Bool {
  not member.extra_days.is_empty()
    or any _, request in plan.requests { request.who == who and request.status is not :pending }
}

pub fn drafts(plan: Plan) -> List<Reply> {
  claim every who, member in plan.rota.people {
    is_owed_a_reply(plan, who, member) == any reply in result { reply.who == who }
  }

  // Each reply goes to its own person, and ends with their real balance, unless they're a temp.
  claim result.all_distinct(reply => reply.who)
  claim every reply in result {
    plan.rota.people.get(reply.who) is some(member)
      and reply.name == member.profile.name
      and if not member.profile.is_temp() {
        reply.paragraphs.last() == state_balance(
          member.days_taken(plan.rota.closed).size,
          member.balance(plan.rota.closed),
        )
      }
  }

  var replies = List<Reply>()
  for who, member in plan.rota.people {
    invariant every other, done in plan.rota.people {
      (any reply in replies { reply.who == other })
        == (not _rest.has(other) and is_owed_a_reply(plan, other, done))
    }

    theirs = plan.requests.values().filter(request => request.who == who)
    if theirs.all(request => request.status is :pending) and member.extra_days.is_empty() {
      continue
    }

    var paragraphs: List<Text> = ["Hi {member.profile.name.cut(' ').0},"]
    for request in theirs.sorted_by(request => request.asked.first) {
      if answer(plan, request) is some(paragraph) { paragraphs.push(paragraph) }
    }

    if not member.extra_days.is_empty() { paragraphs.push(thank_for(member.extra_days)) }
    if not member.profile.is_temp() {
      (used, left) = (member.days_taken(plan.rota.closed).size, member.balance(plan.rota.closed))
      paragraphs.push(state_balance(used, left))
    }

    replies.push(Reply { who, name: member.profile.name, paragraphs })
  }

  replies
}

// `locale.list` would need a browser, which the rules do without.
fn thank_for(extra_days: [Day]) -> Text {
  dates = extra_days.sorted().map(words.in_full)
  earlier = dates[..dates.size - 1].join(", ")
  "Thank you for agreeing to work on {earlier}{if dates.size > 1 { " and " } else { "" }}{dates[dates.size - 1]}."
}

fn state_balance(used: Int, left: Int) -> Text {
  if used == 0 { return "Your balance is still {words.days(left)}." }
  "In all, that takes {words.days(used)} off your balance, and leaves {left}."
}

const exception = ", apart from the days approved here."

// Whether the person's reply approves some date that this request asked for.
spec fn is_partly_given(plan: Plan, request: Request) -> Bool {
  any _, other in plan.requests {
    other.who == request.who and other.status is :approved(span) and span.overlaps(request.asked)
  }
}

// Whether leave covers every day of the span that the person would work, extra days included.
fn is_off_throughout(member: Person, span: Span, closed: [Day]) -> Bool {
  claim result == every day in span.first..span.last + 1 {
    not member.is_in_on_usual_or_extra_day(day, closed)
  }

  for day in span.first..span.last + 1 {
    if member.is_in_on_usual_or_extra_day(day, closed) { return false }
  }

  true
}

// What a reply says about one request, or none if it's left out.
fn answer(plan: Plan, request: Request) -> Text? {
  // A reply never refuses a day that it approves.
  claim if request.status is not :approved(_) and is_partly_given(plan, request) {
    result is none or (result is some(sentence) and sentence.contains(exception))
  }

  // Nobody is left without an answer about a day that they'd still have to work.
  claim (result is none)
    == (request.status is not :approved(_)
      and is_partly_given(plan, request)
      and every day in request.asked.first..request.asked.last + 1 {
        not plan.asker(request).is_in_on_usual_or_extra_day(day, plan.rota.closed)
      })

  member = plan.asker(request)
  is_shared = member.leave.any((_, span) => span.overlaps(request.asked))
  is_all_given = is_shared and is_off_throughout(member, request.asked, plan.rota.closed)
  asked = words.dates_with_year(request.asked)
  match request.status {
    // A shortened request reads as a full approval once no working day of it is left to give.
    :approved(given) if given == request.asked or is_all_given =>
      "Your leave for {words.dates_with_year(given)} is approved. Enjoy it!"
    :approved(given) => "I can't give you all of {asked}, but {words.dates(given)} is approved."
      + reasons_against(plan, request)

    // Other leave has given all that this request was for, and has its own sentence.
    :declined | :withdrawn | :pending if is_all_given => none
    :declined =>
      hold_back("I'm sorry, but I can't approve {asked}", is_shared, reasons_against(plan, request))
    :withdrawn => hold_back("The leave from your request for {asked} has been withdrawn", is_shared)
    :pending => hold_back("I haven't decided about {asked} yet", is_shared)
  }
}

// The reasons come from the plan as it is now, so a draft never gives one that's no longer true.
fn reasons_against(plan: Plan, request: Request) -> Text {
  margin.obstacles(plan.rota, plan.asker(request), request.asked)
    .map(obstacle => " {explain(obstacle)}")
    .join("")
}

// Finishes a sentence about dates that aren't given.
fn hold_back(start: Str, is_shared: Bool, reasons: Str = "") -> Text {
  claim if is_shared { result.contains(exception) }

  sentence = "{start}{if is_shared { exception } else { "." }}{reasons}"
  prove if is_shared { appears_at(sentence, exception, start.size) }
  sentence
}

fn explain(obstacle: Obstacle) -> Text {
  match obstacle {
    :cover(thin) => {
      lacking = if thin.skill is some(skill) { "{skill} cover" } else { "people" }
      "We'd be short of {lacking} on {words.with_weekday(thin.day)}."
    }
    :balance(_) => "It needs more days than you have left."
  }
}
