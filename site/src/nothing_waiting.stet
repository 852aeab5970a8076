// What the queue's screen shows before the first request, and after the last decision.
import icons { Icon }
import ./desk
import ./request_form
import ./screens

pub view NothingWaiting() {
  <section class="card stack welcome">
    <Icon name={icons.sun} class="sun"/>
    if desk.plan.requests.is_empty() { <FirstSteps/> } else { <Tally/> }
  </section>
}

view FirstSteps() {
  rota = desk.plan.rota

  <h1>"Three steps to a fair summer"</h1>
  <ol>
    <li class.done={not rota.people.is_empty()}>
      <span>"Enter each person's working days, skills and leave balance."</span>
      <button on.click={screens.show(:team)}>"Add people"</button>
    </li>
    <li class.done={not rota.needs.is_empty()}>
      <span>"Say how many have to be in on each weekday."</span>
      <button on.click={screens.show(:cover)}>"Set cover"</button>
    </li>
    <li>
      <span>"Enter the requests, and judge them one at a time."</span>
      <request_form.AddButton/>
    </li>
  </ol>
}

view Tally() {
  requests = desk.plan.requests.values()
  granted = requests.count(request => request.status is :approved(_))
  in_full = requests.count(request => request.granted() == request.asked)

  <h1>"Every request has an answer"</h1>
  <dl class="tally">
    <div><dt>"Approved"</dt><dd>"{in_full}"</dd></div>
    <div><dt>"Shortened"</dt><dd>"{granted - in_full}"</dd></div>
    <div>
      <dt>"Declined"</dt><dd>"{requests.count(request => request.status is :declined)}"</dd>
    </div>
  </dl>
  <div class="row">
    <button class="primary" on.click={screens.show(:replies)}>"Read the replies"</button>
    <button on.click={screens.show(:absences)}>"See the absence list"</button>
    <request_form.AddButton class="ghost"/>
  </div>
}
