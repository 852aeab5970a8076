import avatar { Avatar }
import ./desk
import ./impact
import ./offer { Offer, best_offer }
import ./queue { Place }
import ./request_form
import ./review
import ./words

pub view QueueList() {
  task follow_the_card {
    restart on review.current

    if review.current is some(place) { Window.scroll_into_view("entry-{place.id}") }
  }

  <section class="queue" aria-label="Waiting requests">
    <header class="row">
      <div>
        <h1>"{review.places.size} waiting"</h1>
        <small class="muted">"Recently refused first"</small>
      </div>
      <request_form.AddButton class="small end"/>
    </header>
    <ol>
      for place in review.places { <li id="entry-{place.id}"><Entry place={place}/></li> }
    </ol>
  </section>
}

view Entry(place: Place) {
  request = desk.plan.requests.get(place.id) else return
  name = desk.plan.asker(request).profile.name
  shut_out = impact.shut_out_count(desk.plan, place.id)

  <button
    class="plain entry"
    aria-current={if review.current?.id == place.id { "true" } else { none }}
    on.click={review.open(place.id)}
  >
    <Avatar name={name} aria-hidden="true"/>
    <span class="about">
      <strong>{name}</strong>
      <small class="muted dates">{words.dates(request.asked)}</small>
      if place.refusal is some(refusal) {
        <small class="refused">"Refused {words.with_year(refusal.day)}"</small>
      }
    </span>
    <span class="outlook">
      <OfferBadge offer={best_offer(desk.plan.rota, request.who, request.asked)}/>
      <small class="muted">
        if shut_out > 0 { "Shuts out {shut_out}" }
      </small>
    </span>
  </button>
}

view OfferBadge(offer: Offer) {
  match offer {
    :whole => <span class="badge success">"Fits"</span>
    :part(_) => <span class="badge warning">"Part fits"</span>
    :nothing => <span class="badge danger">"No room"</span>
  }
}
