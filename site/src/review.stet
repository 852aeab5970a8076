// Which request is being judged.
import ./desk
import ./queue { Place }

var opened: Int? = none

pub live places = queue.queue(desk.plan)

// The request that was opened, for as long as it's pending, and otherwise the front of the queue.
pub live position = @places.find_where(place => place.id == @opened) else 0
pub live current: Place? = @places.get(@position)

pub fn open(id: Int) { @opened = id }
