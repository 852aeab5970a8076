// The request that's being judged.
import avatar { Avatar }
import icons { Icon }
import ./clicks { is_first_click }
import ./consequences { Consequences }
import ./day_picker { DayPicker }
import ./days { Span }
import ./desk
import ./margin
import ./person { Person }
import ./request { Request }
import ./review
import ./stand_in_list { StandInList }
import ./stand_ins
import ./words

pub view Card() {
  request = review.judged else return
  selection = review.selection else return
  member = desk.plan.asker(request)

  <article class="card request" aria-label="Request from {member.profile.name}">
    <Heading request={request} member={member}/>
    <div class="body">
      // The focus stays here when a stand-in's button has been pressed, and goes.
      <div class="stack days" tabindex="-1">
        <Verdict request={request} member={member}/>
        <DayPicker member={member} asked={request.asked} selection={selection}/>
        if review.can_approve
            and words.cancellation(member.profile.name, member.extra_days_in(selection))
              is some(notice) {
          <p class="cancels">{notice}</p>
        }
        <StandIns request={request} key={review.current?.id}/>
      </div>
      <Consequences member={member} selection={selection}/>
    </div>
    <Buttons asked={request.asked} selection={selection}/>
  </article>
}

view Heading(request: Request, member: Person) {
  length = member.working_days(request.asked, desk.plan.rota.closed)

  <header>
    <Avatar name={member.profile.name} class="portrait" aria-hidden="true"/>
    <div class="who">
      <div class="row">
        <h2>{member.profile.name}</h2>
        for i, skill in member.profile.skills key i { <span class="badge">{skill}</span> }
      </div>
      <p>
        <span class="asked">
          "{words.dates_with_year(request.asked)} · {words.working_days(length)}"
        </span>
        if not request.note.is_empty() { " " <q class="muted">{request.note}</q> }
      </p>
    </div>
  </header>
}

view StandIns(request: Request) {
  blocked = stand_ins.blocked_days(desk.plan, request.who, request.asked)

  if blocked.is_empty() { return }

  // The list scrolls, so the count is what says that there's more of it.
  <section>
    <h3>"Book a stand-in · " <span class="count">{words.days(blocked.size)}</span></h3>
    <StandInList blocked={blocked}/>
  </section>
}

view Buttons(asked: Span, selection: Span) {
  <footer class="row">
    <button
      class="primary"
      aria-keyshortcuts="a"
      disabled={not review.can_approve}
      on.click={if is_first_click(event) { review.approve() }}
    >
      if selection == asked { "Approve in full" } else { "Approve {words.dates(selection)} only" }
      <kbd class="wide-only" aria-hidden="true">"A"</kbd>
    </button>
    <button aria-keyshortcuts="d" on.click={if is_first_click(event) { review.decline() }}>
      "Decline" <kbd class="wide-only" aria-hidden="true">"D"</kbd>
    </button>
    <Pager/>
  </footer>
}

view Pager() {
  <div class="row end pager">
    <button class="ghost icon" aria-label="Previous request" on.click={review.step(-1)}>
      <Icon name={icons.chevron_left}/>
    </button>
    <small class="muted">"{review.position + 1} of {review.places.size}"</small>
    <button class="ghost icon" aria-label="Next request" on.click={review.step(1)}>
      <Icon name={icons.chevron_right}/>
    </button>
  </div>
}

view Verdict(request: Request, member: Person) {
  rota = desk.plan.rota
  reasons = margin.obstacles(rota, member, request.asked).map(words.obstacle).join(" ")

  match review.offered {
    :whole => <p class="verdict whole"><strong>"All of it fits."</strong></p>
    :part(part) => {
      length = words.working_days(member.cost(part, rota.closed))
      <p class="verdict part">
        <strong>"The longest part that fits is {words.dates(part)} ({length})."</strong>
        " {reasons}"
      </p>
    }
    :nothing => <p class="verdict nothing"><strong>"None of it fits."</strong> " {reasons}"</p>
  }
}
