// What approving the selected days would do to the cover, the balance and the other requests.
import avatar { Avatar }
import icons { Icon }
import ./days { Span }
import ./desk
import ./impact
import ./margin { Margin }
import ./person { Person }
import ./review
import ./words

// Past this many, a row of figures says less than the number does.
const max_figures = 12

pub view Consequences(member: Person, selection: Span) {
  rota = desk.plan.rota
  (balance, cost) = (member.balance(rota.closed), member.cost(selection, rota.closed))

  <div class="consequences">
    <section class="thinnest">
      <h3>"Thinnest day"</h3>
      if margin.thinnest(rota, member, selection) is some(thin) {
        <p class="figure">{words.with_weekday(thin.day)} <Figures thin={thin}/></p>
        <p class={if thin.spare() < 0 { "danger" } else { "muted" }}>
          "{words.cover(thin.skill)}: {thin.left} in, {thin.required} needed"
        </p>
      } else {
        <p class="muted">"No required cover is affected."</p>
      }
    </section>
    <section class="balance">
      <h3>"Balance"</h3>
      <p class="figure" class.danger={cost > rota.days_left(member)}>
        "{balance} → {balance - cost}"
      </p>
      <p class="muted">"Uses {words.days(cost)}"</p>
    </section>
    <ShutOut/>
  </div>
}

// A figure for each person who'd be in, and a red one for each who'd be missing.
view Figures(thin: Margin) {
  count = max(thin.left, thin.required)

  if count > max_figures { return }

  <span class="figures" aria-hidden="true">
    for index in 0..count {
      <span class.missing={index >= thin.left} class.extra={index >= thin.required}>
        <Icon name={icons.user_round}/>
      </span>
    }
  </span>
}

view ShutOut() {
  <section class="others">
    <h3>"Would shut out"</h3>
    if not review.can_approve {
      <p class="muted">"These days can't be approved."</p>
    } else if review.shut_out.is_empty() {
      <p class="muted">"Nobody. Every request that fits now would still fit."</p>
    } else {
      <ul class="shut-out">
        for id in review.shut_out { <Setback id={id}/> }
      </ul>
    }
  </section>
  if not review.squeezed.is_empty() {
    <section class="others">
      <h3>"Already cut short, and would lose more"</h3>
      <ul class="squeezed">
        for id in review.squeezed { <Setback id={id}/> }
      </ul>
    </section>
  }
}

view Setback(id: Int) {
  other = review.forecast.requests.get(id) else return
  member = review.forecast.asker(other)
  wanted = member.cost(other.asked, review.forecast.rota.closed)
  possible = impact.days_on_offer(review.forecast.rota, other)

  <li>
    <button class="plain setback" on.click={review.open(id)}>
      <Avatar name={member.profile.name} aria-hidden="true"/>
      <span class="whose">
        <strong>{member.profile.name}</strong> " "
        <span class="muted">{words.dates(other.asked)}</span>
      </span>
      <small class="danger">
        if possible == 0 {
          "No days possible"
        } else if possible == wanted {
          "Needed on an extra day"
        } else {
          "At most {possible} of {words.days(wanted)}"
        }
      </small>
    </button>
  </li>
}
