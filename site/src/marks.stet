// A number doesn't say which person or request was shown: Undo takes numbers back, and every plan
// counts from the start. So each record also has a mark, which is drawn at random when it's added
// and stays through its changes.
import ./days { Day }
import ./plan { Plan }
import ./request { Request }

pub type Marks = Map<Int, Text>

fn has_record(plan: Plan, number: Int) -> Bool {
  plan.rota.people.has(number) or plan.requests.has(number)
}

// The first visit's example has no marks, and nor has a plan that an earlier version saved. There,
// a record is known by its name and dates, and the next change keeps those as its mark.
fn mark_of(plan: Plan, marks: Marks, number: Int) -> Text? {
  claim (result is not none) == has_record(plan, number)
  claim if has_record(plan, number) and marks.has(number) { result == marks.get(number) }

  if not has_record(plan, number) { return none }
  if marks.get(number) is some(mark) { return mark }
  request = plan.requests.get(number) else return plan.rota.people[number].profile.name
  "{plan.asker(request).profile.name} {request.asked.first} {request.asked.last}"
}

// The marks for `after`, which is a change of `before`.
pub fn carry_over(before: Plan, marks: Marks, after: Plan, fresh: Str) -> Marks {
  // A record that stays keeps its mark, and a new one never inherits the mark of one that's gone.
  claim every number: Int {
    if has_record(after, number) {
      result.get(number) == (mark_of(before, marks, number) else fresh)
    } else {
      not result.has(number)
    }
  }

  var carried = Map<Int, Text>()
  for number in after.rota.people.keys() + after.requests.keys() {
    carried[number] = mark_of(before, marks, number) else fresh
  }

  carried
}

// The marks for a plan that takes another's place.
pub fn renew(plan: Plan, fresh: Str) -> Marks {
  claim every number: Int {
    if has_record(plan, number) { result.get(number) == fresh }
  }

  carry_over(Plan.empty(), Map(), plan, fresh)
}

// What a form, a question or a button acts on. Another tab may edit a `person` or a `request`
// meanwhile, but a `decision` is about a request just as it stood.
pub type Subject = person | booking(Day) | request | decision(Request)

// `number` is a person's or a request's, and `name` is what the person was called.
pub type Handle {
  pub readonly subject: Subject,
  pub readonly number: Int,
  pub readonly name: Text,
  mark: Text,
}

pub fn Handle.new(plan: Plan, marks: Marks, subject: Subject, number: Int) -> Handle {
  claim result.subject == subject and result.number == number
  claim mark_of(plan, marks, number) == result.mark

  who = if subject is :person | :booking(_) { number } else { plan.requests[number].who }
  mark = mark_of(plan, marks, number) else panic("that record isn't in the plan")
  Handle { subject, number, name: plan.rota.people[who].profile.name, mark }
}

pub fn Handle.is_found_in(self, plan: Plan, marks: Marks) -> Bool {
  // A record that's gone isn't found, and nor is another one that now has its number.
  claim if result {
    has_record(plan, @number) and (marks.get(@number) else @mark) == @mark
  }

  mark_of(plan, marks, @number) == @mark and match @subject {
    :person => plan.rota.people.has(@number)
    :booking(day) => plan.rota.people.get(@number)?.extra_days.has(day) == true
    :request => plan.requests.has(@number)
    :decision(request) => plan.requests.get(@number) == request
  }
}

// What to say when it isn't found.
pub fn Handle.gone_message(self) -> Text {
  match @subject {
    :person => "{@name} is gone, or the plan has been replaced."
    :booking(_) => "That extra day is gone, or the plan has been replaced."
    :request => "This request is gone, or the plan has been replaced."
    :decision(_) => "That request is gone, or has changed since it was shown."
  }
}
