// Where each booking's bar goes on the schedule. A position's row has as many lanes as it needs, so
// that no bar hides another. Distances are in pixels from the top of the schedule.
import ../rules/booking { Booking, BookingId, Position, position_count }
import ../rules/clock { Minute }
import ../rules/plan { Plan }

pub const lane_height = 25

// Every row has this much to spare below its bars, so there's always somewhere to draw a new one.
const spare_height = 11

pub data Bar { key id: BookingId, booking: Booking, top: Int }
pub data Row { key position: Position, top: Int, height: Int }
pub data Board { rows: List<Row>, bars: List<Bar>, height: Int }

pub fn board_of(plan: Plan) -> Board {
  var board = Board { rows: [], bars: [], height: 0 }
  for position in 0..position_count { board.add_row(position, plan) }

  // The bars stay in one order, since moving a bar's element would cost it the focus.
  board.bars.sort_by(bar => Int(bar.id))
  board
}

fn Board.add_row(edit self, position: Position, plan: Plan) {
  bookings = plan.bookings.filter((_, booking) => booking.position == position)
  var lane_ends: List<Minute> = [0]
  for id in bookings.keys().sorted_by(id => (bookings[id].span.from, Int(id))) {
    booking = bookings[id]
    lane = lane_ends.find_where(end => end <= booking.span.from) else lane_ends.size
    if lane == lane_ends.size { lane_ends.push(0) }
    lane_ends[lane] = booking.span.to
    @bars.push(Bar { id, booking, top: @height + lane * lane_height })
  }

  height = lane_ends.size * lane_height + spare_height
  @rows.push(Row { position, top: @height, height })
  @height += height
}

// A pointer that's above or below the schedule counts as being in the nearest row.
pub fn Board.position_at(self, y: F64) -> Position {
  @rows.last_where(row => F64(row.top) <= y)?.position else 0
}

// Where a bar is drawn while it's held over `position`. The lanes aren't worked out again until
// it's dropped, or the rows would shift under the pointer.
pub fn Board.top_while_held(self, bar: Bar, position: Position) -> Int {
  if position == bar.booking.position { bar.top } else { @rows[position].top }
}
