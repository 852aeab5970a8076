// Booking and cancelling an extra day, from whichever screen, with what the page asks and says.
import locale
import widgets/dialog
import ./days { Day }
import ./desk
import ./extra_days
import ./marks { Handle }
import ./person { Person }
import ./words

// Returns whether the day is now booked, as it also is if another tab has just booked it.
pub fn book(shown: Handle, day: Day) -> ignorable Bool {
  name = copy (desk.person_of(shown) else return false).profile.name
  done = "Booked {name} for {words.with_weekday(day)}."
  is_booked = desk.change_shown(shown, done, (plan, who) => {
    plan.book_extra_day(who, day) or plan.rota.people[who].extra_days.has(day)
  })

  is_booked == true
}

pub action cancel(shown: Handle, day: Day) {
  skip if running

  member = desk.person_of(shown) else return
  booking = "{member.profile.name}'s extra day on {words.with_weekday(day)}"
  if desk.plan.rota.depends_on(member, day) {
    is_sure = await dialog.confirm(
      "Cancel {booking}?",
      detail: describe_shortage(member, day),
      accept: "Cancel it",
      decline: "Keep it",
      is_destructive: true,
    )

    if not is_sure { return }
  }

  desk.change_shown(shown, "Cancelled {booking}.", (plan, who) => plan.cancel_extra_day(who, day))
}

fn describe_shortage(stand_in: Person, day: Day) -> Text {
  rota = desk.plan.rota
  shortage = words.shortage(rota.short_without(stand_in, day).map(need => need.skill))
  names = extra_days.relying_on(rota, stand_in, day).map(who => rota.people[who].profile.name)
  if names.is_empty() { return shortage }
  "{shortage} The leave that's approved for {locale.list(names)} that day would stay."
}
