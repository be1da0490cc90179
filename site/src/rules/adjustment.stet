// What a control asks of a booking. It's applied to the booking as the plan has it then, so it
// can't bring back anything that has changed since the control was drawn or pressed.
import ./booking { Booking, BookingId, Position }
import ./clock { Span }
import ./plan { Plan, Refusal, keeps_other_bookings }
import ./stretching { Grip, dragged }

// A drag changes the position only if the whole bar is held.
pub type Adjustment =
  | drag(grip: Grip, minutes: Int, row: Position)
  | move(to: Position)
  | retime(span: Span)
  | pin(is_pinned: Bool)

pub fn adjusted(booking: Booking, adjustment: Adjustment) -> Booking {
  // Each part of the booking stays as it was, unless it's the part that was asked for.
  claim result.story == booking.story
  claim result.is_pinned == if adjustment is :pin(wanted) { wanted } else { booking.is_pinned }
  claim result.position == match adjustment {
    :move(to) | :drag(:whole, _, to) => to
    else => booking.position
  }

  claim result.span == match adjustment {
    :retime(span) => span
    :drag(grip, minutes, _) => dragged(booking.span, grip, minutes)
    else => booking.span
  }

  match adjustment {
    :drag(grip, minutes, row) => Booking {
      ..booking,
      span: dragged(booking.span, grip, minutes),
      position: if grip == :whole { row } else { booking.position },
    }
    :move(position) => Booking { ..booking, position }
    :retime(span) => Booking { ..booking, span }
    :pin(is_pinned) => Booking { ..booking, is_pinned }
  }
}

pub fn adjust(edit plan: Plan, id: BookingId, adjustment: Adjustment) {
  spec wanted = (old plan).bookings.get(id).map(was => adjusted(was, adjustment))
  claim succeeds
    == (wanted is some(booking) and every other_id, other in (old plan).bookings {
      other_id == id or not other.collides_with(booking)
    })

  claim if fails { identical(plan, old plan) } else { plan.bookings.get(id) == wanted }
  claim keeps_other_bookings(id, old plan, plan)

  booking = adjusted(plan.bookings.get(id) else fail Refusal.no_such_booking, adjustment)
  plan.rebook(id, booking)
}
