// The days that block a request, each with the people who could be booked to free it.
import widgets/dialog
import ./booking_actions
import ./clicks { is_first_click }
import ./days { Day }
import ./desk
import ./gone_alert { GoneAlert }
import ./marks { Handle }
import ./request { Request }
import ./stand_ins { BlockedDay, StandIn }
import ./words

// The rest of a day's names wait behind a button.
const names_at_first = 4

pub view StandInList(blocked: List<BlockedDay>) {
  <ul class="stand-ins">
    for line in blocked { <Line blocked={line}/> }
  </ul>
}

// The focus starts on Close, so that a second press of Enter books nobody.
pub view StandInDialog(shown: Handle, on.close) {
  <dialog.Dialog aria-label="Stand-ins" on.close={on.close()}>
    <h2>"Find a stand-in"</h2>
    if desk.request_of(shown) is some(request) { <BlockedDays request={request}/> }
    <GoneAlert shown={shown}/>
    <footer><button autofocus on.click={on.close()}>"Close"</button></footer>
  </dialog.Dialog>
}

view BlockedDays(request: Request) {
  blocked = stand_ins.blocked_days(desk.plan, request.who, request.asked)
  leave = words.whose_dates(desk.plan.asker(request).profile.name, request.asked)

  if blocked.is_empty() {
    <p role="status">"Cover no longer blocks {leave}."</p>
  } else {
    <p>"Cover blocks these days of {leave}. Press a name to book that person."</p>
    <StandInList blocked={blocked}/>
  }
}

view Line(blocked: BlockedDay) {
  var shows_all = false

  count = blocked.stand_ins.size
  shown = if @shows_all or count <= names_at_first + 1 { count } else { names_at_first }

  <li>
    <strong class="when">{words.with_weekday(blocked.day)}</strong>
    <div class="row">
      if count == 0 {
        <small class="muted nobody">
          "No one person can stand in. {words.shortage(blocked.short.map(need => need.skill))}"
        </small>
      }
      for stand_in in blocked.stand_ins[..shown] { <Name stand_in={stand_in} day={blocked.day}/> }
      if shown < count {
        <button
          class="ghost small"
          aria-label="Show {count - shown} more for {words.with_weekday(blocked.day)}"
          on.click={@shows_all = true}
        >
          "{count - shown} more"
        </button>
      }
    </div>
  </li>
}

view Name(stand_in: StandIn, day: Day) {
  name = desk.plan.rota.people.get(stand_in.who)?.profile.name else return
  doubt = if stand_in.group is :may_be_away { ", who may be away" } else { "" }

  <button
    class="small stand-in"
    aria-label="Book {name} for {words.with_weekday(day)}{doubt}"
    on.click={
      if is_first_click(event) {
        booking_actions.book(desk.handle(:person, stand_in.who), day)
      }
    }
  >
    <span>
      {name}
      if stand_in.group is :may_be_away { " " <small class="warning">"May be away"</small> }
    </span>
  </button>
}
