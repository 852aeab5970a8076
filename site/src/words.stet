// How the page writes dates, lengths and names.
import locale
import time
import ./days { Day, Span, weekday }
import ./margin { Obstacle }

pub const weekday_names: List<Text> = [
  "Monday", "Tuesday", "Wednesday", "Thursday", "Friday", "Saturday", "Sunday",
]

const month_names: List<Text> = [
  "Jan", "Feb", "Mar", "Apr", "May", "Jun", "Jul", "Aug", "Sep", "Oct", "Nov", "Dec",
]

pub fn date_of(day: Day) -> time.Date { time.Date.from_day_number(day) }

pub fn short_weekday(index: Int) -> Text { weekday_names[index].first_bytes(3) }

pub fn month(day: Day) -> Text { month_names[date_of(day).month - 1] }

pub fn day_and_month(day: Day) -> Text { "{date_of(day).day} {month(day)}" }

pub fn with_weekday(day: Day) -> Text { "{short_weekday(weekday(day))} {day_and_month(day)}" }

pub fn with_year(day: Day) -> Text { "{day_and_month(day)} {date_of(day).year}" }

pub fn in_full(day: Day) -> Text { "{with_weekday(day)} {date_of(day).year}" }

// A span's dates, with no year unless it crosses into a new one.
pub fn dates(span: Span) -> Text {
  (first, last) = (date_of(span.first), date_of(span.last))
  if first == last { return day_and_month(span.first) }
  if first.year != last.year { return "{with_year(span.first)} – {with_year(span.last)}" }
  if first.month == last.month { return "{first.day}–{day_and_month(span.last)}" }
  "{day_and_month(span.first)} – {day_and_month(span.last)}"
}

pub fn dates_with_year(span: Span) -> Text {
  year = date_of(span.last).year
  if date_of(span.first).year == year { "{dates(span)} {year}" } else { dates(span) }
}

// How a request is named, as in "Ann's 5–9 Jul".
pub fn whose_dates(name: Str, span: Span) -> Text { "{name}'s {dates(span)}" }

pub fn days(count: Int) -> Text { count.with_noun("day", "days") }

pub fn working_days(count: Int) -> Text { count.with_noun("working day", "working days") }

pub fn requests(count: Int) -> Text { count.with_noun("request", "requests") }

// The name of the cover for a skill, or for the whole team.
pub fn cover(skill: Text?) -> Text { skill else "Whole team" }

// What an approval, or a change of dates, says of the bookings that it would cancel.
pub fn cancellation(name: Str, cancelled: [Day], deed: Str = "Approving") -> Text? {
  if cancelled.is_empty() { return none }
  noun = if cancelled.size == 1 { "extra day" } else { "extra days" }
  "{deed} cancels {name}'s {noun} on {locale.list(cancelled.map(with_weekday))}."
}

pub fn shortage(skills: [Text?]) -> Text {
  "{locale.list(skills.map(cover))} cover would be short."
}

// Why some leave doesn't fit, for the team lead.
pub fn obstacle(reason: Obstacle) -> Text {
  match reason {
    :cover(thin) => "{cover(thin.skill)} cover would fall short on {with_weekday(thin.day)}."
    :balance(0) => "There's no leave left in the balance."
    :balance(days_left) => "The balance has only {days(days_left)} left."
  }
}

test "a span repeats only the parts of its dates that differ" {
  july_5 = 21_004
  expect with_weekday(july_5) == "Mon 5 Jul"
  expect dates(Span { first: july_5, last: july_5 }) == "5 Jul"
  expect dates(Span { first: july_5, last: july_5 + 4 }) == "5–9 Jul"
  expect dates_with_year(Span { first: july_5, last: july_5 + 28 }) == "5 Jul – 2 Aug 2027"
  expect dates_with_year(Span { first: july_5, last: july_5 + 365 }) == "5 Jul 2027 – 4 Jul 2028"
}
