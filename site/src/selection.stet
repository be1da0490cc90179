// The booking that the editor has picked on the schedule, and what she can do to it.
import widgets/toasts
import ./desk
import ./rules/booking { Booking, BookingId, Position, position_name }
import ./rules/plan { Refusal }
import ./rules/stretching { Grip, dragged }

var picked: BookingId? = none

// Undo or another tab can take the picked booking away, and then nothing is selected.
pub live id = if @picked is some(it) and desk.plan.bookings.has(it) { some(it) } else { none }
pub live booking: Booking? = if @id is some(it) { desk.plan.bookings.get(it) } else { none }

pub fn select(chosen: BookingId?) { @picked = chosen }

pub fn rebook(changed: Booking) {
  selected = @id else return
  desk.change(plan => plan.rebook(selected, changed)) catch refusal {
    toasts.show(explain(refusal), kind: :warning)
  }
}

pub fn nudge(grip: Grip, minutes: Int) {
  current = copy (@booking else return)
  rebook(Booking { ..current, span: dragged(current.span, grip, minutes) })
}

pub fn move_down(rows: Int) {
  current = copy (@booking else return)
  rebook(Booking { ..current, position: Position.of(current.position + rows) else return })
}

pub fn toggle_pin() {
  current = copy (@booking else return)
  rebook(Booking { ..current, is_pinned: not current.is_pinned })
}

pub fn unbook() {
  selected = @id else return
  desk.change(plan => plan.unbook(selected)) catch _ { panic("a booking can always be removed") }
}

pub fn explain(refusal: Refusal) -> Text {
  match refusal {
    :pin_in_the_way(pin) => {
      headline = desk.plan.story(pin.story).headline
      "“{headline}” is already pinned at {position_name(pin.position)}, {pin.span.text()}."
    }
    :no_such_story => "That story has been deleted."
    :no_such_booking => "That booking has been removed."
  }
}
