// A request's days as a small calendar, on which a part of it can be picked.
import ./days { Day, Span, weekday }
import ./desk
import ./margin
import ./person { Person }
import ./review
import ./rota { Rota }
import ./words

type Tone = idle | easy | tight | short

// What this person's absence would mean for one day.
fn outlook(rota: Rota, member: Person, day: Day) -> (Tone, Text) {
  if rota.closed.has(day) { return (:idle, "closed") }
  if not (member.usually_works(day, rota.closed) or member.extra_days.has(day)) {
    return (:idle, "off")
  }

  if member.is_away(day) { return (:idle, "on leave") }
  spare = margin.thinnest(rota, member, Span { first: day, last: day })?.spare()
    else return (:easy, "free")
  if spare < 0 { return (:short, "{-spare} short") }
  (if spare == 0 { :tight } else { :easy }, "{spare} spare")
}

pub view DayPicker(member: Person, asked: Span, selection: Span) {
  <div class="calendar" role="group" aria-label="Days to approve">
    for index in 0..7 {
      <small class="muted" aria-hidden="true">{words.short_weekday(index)}</small>
    }
    for day in asked.first..=asked.last {
      (tone, label) = outlook(desk.plan.rota, member, day)
      <button
        class="plain day day-{tone.name}"
        style.grid-column={weekday(day) + 1}
        aria-label="{words.with_weekday(day)}, {label}"
        aria-pressed={selection.has(day) and (review.can_approve or review.is_picked)}
        on.click={review.pick_day(day)}
      >
        <strong>
          if day == asked.first or words.date_of(day).day == 1 {
            {words.day_and_month(day)}
          } else {
            "{words.date_of(day).day}"
          }
        </strong>
        <small>{label}</small>
      </button>
    }
  </div>
  <small class="muted hint">
    if review.is_half_picked {
      "Now pick the other end. "
    } else if review.offered is not :nothing and asked.first < asked.last {
      "To shorten it, pick a first and a last day. "
    }
    if review.is_picked {
      <button class="link" on.click={review.clear_pick()}>"Back to the best offer"</button>
    }
  </small>
}
