// Changing the dates of approved leave. The days that a change adds are held to the rules for an
// approval, and giving up a date has the effect of a withdrawal.
part of plan

// Returns false if the leave isn't approved, or the new dates don't fit.
pub fn Plan.change_dates(edit self, id: Int, span: Span) -> Bool {
  request = copy (@requests.get(id) else return false)
  earlier = request.granted() else return false
  if not @rota.fits_instead(request.who, id, span) { return false }
  @rota.move_leave(request.who, id, span)
  @requests[id] = Request { ..request, asked: span, status: :approved(span) }
  if not span.contains(earlier) { bring_back(edit @requests, @rota) }
  true
}
