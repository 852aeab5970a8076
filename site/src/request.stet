// A request for time off, and what has become of it.
import json { Json }
import ./days { Day, Span }

// A shortened request is one that's approved for less than was asked.
pub type Status = pending | approved(Span) | declined | withdrawn
pub Status is Json

// `turn` puts the refusals of one day in order.
pub data Refusal is Json { day: Day, turn: Int }

// `refusal` stays when a declined request comes back, so that it returns to the front of the queue.
pub data Request is Json {
  who: Int,
  asked: Span,
  note: Text = "",
  status: Status = :pending,
  refusal: Refusal? = none,
}

pub fn Request.granted(self) -> Span? {
  if @status is :approved(span) { span } else { none }
}

// An approval gives some or all of what was asked. A later one may add to it, but not take away.
pub fn Request.is_open_to(self, span: Span) -> Bool {
  @asked.contains(span) and match @status {
    :pending => true
    :approved(earlier) => span.contains(earlier)
    :declined | :withdrawn => false
  }
}
