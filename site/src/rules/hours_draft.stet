// A booking's two times, as they're typed.
import ./adjustment { adjust }
import ./booking { Booking, BookingId }
import ./clock { Minute, Span, read_time, time_reads_back, time_text }
import ./mistake { Mistake }
import ./plan { Plan, Refusal, keeps_other_bookings }

// What has been typed over a booking's two times. One that's none stays as the plan has it.
pub data HoursDraft { from: Text? = none, until: Text? = none }

pub fn HoursDraft.save(self, id: BookingId, edit plan: Plan) {
  spec wanted = if (old plan).bookings.get(id) is some(was) { @asks_of(was) } else { none }
  claim succeeds
    == (wanted is some(booking) and every other_id, other in (old plan).bookings {
      other_id == id or not other.collides_with(booking)
    })

  claim if fails { identical(plan, old plan) } else { plan.bookings.get(id) == wanted }
  claim keeps_other_bookings(id, old plan, plan)

  span = plan.bookings.get(id)?.span else fail Refusal.no_such_booking
  proof time_reads_back(span.from)
  proof time_reads_back(span.to)
  typed = read_span(@from else time_text(span.from), @until else time_text(span.to))
  adjust(edit plan, id, :retime(typed))
}

spec fn HoursDraft.asks_of(self, booking: Booking) -> Booking? {
  from = if @from is some(typed) { try read_time(typed) } else { booking.span.from }
  to = if @until is some(typed) { try read_time(typed) } else { booking.span.to }
  if from < to { Booking { ..booking, span: Span { from, to } } } else { none }
}

pub fn read_span(from: Str, until: Str) -> Span {
  claim succeeds == are_hours(from, until)
  claim if succeeds {
    read_time(from) == result.from and read_time(until) == result.to
  }

  (start, end) = (read_field("The start", from), read_field("The end", until))
  if end <= start {
    fail Mistake { message: "A booking has to end after it starts." }
  }

  Span { from: start, to: end }
}

fn read_field(name: Str, typed: Str) -> Minute {
  read_time(typed)
    else fail Mistake { message: "{name} has to be a time from 20:00 to 08:00, such as 23:30." }
}

pub spec fn are_hours(from: Str, until: Str) -> Bool {
  read_time(from) is some(start) and read_time(until) is some(end) and start < end
}
