// The booking that the editor has picked on the schedule, and what she can do to it.
import ./controls
import ./desk
import ./rules/adjustment { Adjustment }
import ./rules/booking { Booking, BookingId, Position }
import ./rules/stretching { Grip }

var picked: BookingId? = none

// Undo or another tab can take the picked booking away, and then nothing is selected.
pub live id = if @picked is some(it) and desk.plan.bookings.has(it) { some(it) } else { none }
pub live booking: Booking? = if @id is some(it) { desk.plan.bookings.get(it) } else { none }

// In another night, the same id is another booking.
task forget_in_another_night {
  restart on desk.date, desk.is_closed

  select(none)
}

pub fn select(chosen: BookingId?) { @picked = chosen }

// Selects a bar and gives it the focus, so that the keys act on it.
pub fn go_to(chosen: BookingId) {
  @picked = chosen
  Window.focus("booking-{Int(chosen)}")
}

pub fn go_to_newest() {
  go_to(desk.plan.bookings.keys().max_by(it => Int(it)) else return)
}

pub fn adjust(asked: Adjustment) {
  selected = @id else return
  controls.change_or_warn(plan => adjustment.adjust(edit plan, selected, asked))
}

pub fn nudge(grip: Grip, minutes: Int) {
  adjust(:drag(grip, minutes, @booking?.position else return))
}

pub fn move_down(rows: Int) {
  position = @booking?.position else return
  adjust(:move(Position.of(position + rows) else return))
}

pub fn toggle_pin() { adjust(:pin(not (@booking?.is_pinned else return))) }

pub fn unbook() {
  selected = @id else return
  controls.change_or_warn(plan => plan.unbook(selected))
}
