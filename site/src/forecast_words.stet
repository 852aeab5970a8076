// How the questions under Requests name a request, and say what a decision would do to the others.
import locale
import ./desk
import ./impact
import ./plan { Plan }
import ./words

pub fn describe(id: Int) -> Text {
  request = desk.plan.requests[id]
  words.whose_dates(desk.plan.asker(request).profile.name, request.asked)
}

pub fn describe_losses(after: Plan) -> Text {
  shut_out = impact.shut_out(desk.plan, after).map(other => describe(other))
  squeezed = impact.squeezed(desk.plan, after).map(other => describe(other))
  var sentences = List<Text>()
  if not shut_out.is_empty() {
    sentences.push("That would shut out {locale.list(shut_out)}.")
  }

  if not squeezed.is_empty() {
    sentences.push("Already cut short, and would lose more: {locale.list(squeezed)}.")
  }

  if sentences.is_empty() { "That would shut out nobody." } else { sentences.join(" ") }
}

pub fn describe_return(returning: [Int]) -> Text? {
  if returning.is_empty() { return none }
  "That brings {locale.list(returning.map(other => describe(other)))} back to the queue."
}

// This follows the sentence that says what was done.
pub fn news_of_return(count: Int) -> Text {
  if count > 0 { " {words.requests(count)} came back to the queue." } else { "" }
}
