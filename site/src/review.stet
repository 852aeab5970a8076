// Which request is being judged, which of its days are selected, and what approving them would do.
import ./days { Day, Span }
import ./desk
import ./impact
import ./marks { Handle }
import ./offer { Offer, best_offer }
import ./request { Request }
import ./words
import ./queue { Place }

data Pick { request: Handle, span: Span, is_finished: Bool }

var opened: Int? = none
var pick: Pick? = none

pub live places = queue.queue(desk.plan)

// The request that was opened, for as long as it's pending, and otherwise the front of the queue.
pub live position = @places.find_where(place => place.id == @opened) else 0
pub live current: Place? = @places.get(@position)

pub live judged: Request? = if @current is some(place) {
  desk.plan.requests.get(place.id)
} else {
  none
}

pub live offered: Offer = if @judged is some(asking) {
  best_offer(desk.plan.rota, asking.who, asking.asked)
} else {
  :nothing
}

// The days that Approve would give: those that were picked by hand, or else the best offer.
pub live selection: Span? = select(@current?.id, @judged, @pick, @offered)

pub live can_approve =
  @judged is some(asking) and @selection is some(span) and is_approvable(asking, span)

// The plan as it would be once the selection was approved.
pub live forecast = if @current is some(place) and @selection is some(span) {
  impact.after_approving(desk.plan, place.id, span)
} else {
  desk.plan
}

pub live shut_out = impact.shut_out(desk.plan, @forecast)
pub live squeezed = impact.squeezed(desk.plan, @forecast)

pub live is_picked =
  @pick is some(picked) and is_on(picked, @current?.id) and picked.span == @selection

pub live is_half_picked = @is_picked and @pick?.is_finished == false

fn is_on(pick: Pick, id: Int?) -> Bool { pick.request.number == id and desk.has(pick.request) }

fn select(id: Int?, judged: Request?, pick: Pick?, offered: Offer) -> Span? {
  asked = (try judged).asked
  if pick is some(picked) and is_on(picked, id) and asked.contains(picked.span) {
    return picked.span
  }

  if offered is :part(part) { part } else { asked }
}

// Shortening a request to no working days at all would be a refusal by another name.
fn is_approvable(asking: Request, span: Span) -> Bool {
  gives_days = desk.plan.asker(asking).cost(span, desk.plan.rota.closed) > 0
  desk.plan.rota.fits(asking.who, span) and (gives_days or span == asking.asked)
}

pub fn open(id: Int) {
  @opened = id
  @pick = none
}

pub fn go_to_front() {
  @opened = none
  @pick = none
}

// Moves along the queue, and wraps around at its ends.
pub fn step(by: Int) {
  if @places.is_empty() { return }
  open(@places[(@position + by).floor_mod(@places.size)].id)
}

// The first click picks one end of a part, and the second picks the other.
pub fn pick_day(day: Day) {
  id = @current?.id else return
  is_finished = @is_half_picked
  other_end = if is_finished and @selection is some(span) { span.first } else { day }
  @pick = Pick {
    request: desk.handle(:request, id),
    span: Span { first: min(day, other_end), last: max(day, other_end) },
    is_finished,
  }
}

pub fn clear_pick() { @pick = none }

// A request stays opened once it's decided, so that Undo returns to its card.
pub fn approve() {
  (some(place), some(asking), some(span)) = copy (@current, @judged, @selection) else return
  if not @can_approve { return }
  (name, today) = (copy desk.plan.asker(asking).profile.name, desk.today())
  desk.change_shown(
    desk.for_decision(place.id),
    "Approved {words.dates(span)} for {name}.",
    (plan, id) => plan.approve(id, span, today),
  )
  open(place.id)
}

pub fn decline() {
  (some(place), some(asking)) = copy (@current, @judged) else return
  (name, today) = (copy desk.plan.asker(asking).profile.name, desk.today())
  desk.change_shown(
    desk.for_decision(place.id),
    "Declined {words.dates(asking.asked)} for {name}.",
    (plan, id) => plan.decline(id, today),
  )
  open(place.id)
}
