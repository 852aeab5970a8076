import time
import ./days { Span, earliest_day, latest_day }

// The limits catch a year that's been typed as 27, or only half typed.
pub view DateField(label: Str, edit date: time.Date?, latest: time.Date? = none, ...input) {
  <label>
    {label}
    <input
      type="date"
      min="{time.Date.from_day_number(earliest_day)}"
      max="{latest else time.Date.from_day_number(latest_day)}"
      value={edit @date}
      ...
    />
  </label>
}

pub view SpanFields(edit first: time.Date?, edit last: time.Date?) {
  <div class="pair">
    <DateField label="First day" required date={edit @first}/>
    <DateField label="Last day" date={edit @last}/>
  </div>
}

// With no last day, it's one day.
pub fn entered_span(first: time.Date?, last: time.Date?) -> Span? {
  start = try first
  Span.between(start.day_number(), (last else start).day_number())
}

// What to say while the two dates don't make a span.
pub view SpanHint(first: time.Date?, last: time.Date?) {
  if first is some(start) and last is some(end) {
    <span class="danger">
      if end < start {
        "The last day is before the first."
      } else {
        "A request can't be longer than a year."
      }
    </span>
  } else {
    <span class="muted">"For a single day, leave the last day empty."</span>
  }
}
