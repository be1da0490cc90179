// The booking that the editor has picked on the schedule, and what she can do to it.
import ./desk
import ./rules/booking { Booking, BookingId, Position }
import ./rules/stretching { Grip, dragged }

var picked: BookingId? = none

// Undo or another tab can take the picked booking away, and then nothing is selected.
pub live id = if @picked is some(it) and desk.plan.bookings.has(it) { some(it) } else { none }
pub live booking: Booking? = if @id is some(it) { desk.plan.bookings.get(it) } else { none }

pub fn select(chosen: BookingId?) { @picked = chosen }

pub fn select_newest() { @picked = desk.plan.bookings.keys().max_by(it => Int(it)) }

pub fn rebook(changed: Booking) {
  selected = @id else return
  desk.change_or_warn(plan => plan.rebook(selected, changed))
}

pub fn nudge(grip: Grip, minutes: Int) {
  current = copy (@booking else return)
  rebook(Booking { ..current, span: dragged(current.span, grip, minutes) })
}

pub fn move_down(rows: Int) {
  current = copy (@booking else return)
  rebook(Booking { ..current, position: Position.of(current.position + rows) else return })
}

pub fn toggle_pin() {
  current = copy (@booking else return)
  rebook(Booking { ..current, is_pinned: not current.is_pinned })
}

pub fn unbook() {
  selected = @id else return
  desk.change_or_warn(plan => plan.unbook(selected))
}
