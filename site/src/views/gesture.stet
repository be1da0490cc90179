// Follows a drag on the schedule. The rest of the page shows what it would do, but the plan only
// changes at the drop.
import page
import extra/sortable/dragging
import ../desk
import ../rules/booking { Booking, Position }
import ../rules/clock { Minute }
import ../rules/stretching { Grip, dragged }
import ../selection
import ./axis { minute_at }
import ./board { Bar, board_of }

data Spot { minute: Minute, position: Position }
data Hold { bar: Bar, grip: Grip }

pub live board = board_of(desk.saved_plan)

live drag = dragging.drag<Hold>(
  on.lift: lift(value),
  on.follow: follow(),
  on.drop: drop(),
  on.cancel: let_go(),
)

pub live is_dragging = @drag.is_lifted

var pressed_at = Spot { minute: 0, position: 0 }
var held: Hold? = none

pub fn press_bar(bar: Bar, grip: Grip, pointer: PointerEvent) {
  pointer.stop_propagation()
  if @drag.begin(Hold { bar, grip }, pointer.handle) {
    @pressed_at = spot_at(pointer.client_x, pointer.client_y)
  }
}

fn lift(hold: Hold) {
  @held = hold
  selection.select(hold.bar.id)
  follow()
}

fn follow() {
  Hold { bar, grip } = copy (@held else return)
  now = spot_at(@drag.pointer.x, @drag.pointer.y)
  span = dragged(bar.booking.span, grip, now.minute - @pressed_at.minute)
  position = if grip == :whole { now.position } else { bar.booking.position }
  desk.try_out(desk.Trial { id: bar.id, booking: Booking { ..bar.booking, span, position } })
}

fn drop() {
  trial = copy desk.trial
  let_go()
  if trial is some(it) { selection.rebook(it.booking) }
}

pub fn cancel() {
  @drag.stop()
  let_go()
}

fn let_go() {
  @held = none
  desk.try_out(none)
}

fn spot_at(client_x: F64, client_y: F64) -> Spot {
  area = page.rect("#schedule") else panic("the schedule is always drawn")
  Spot {
    minute: minute_at(client_x - area.x, area.width),
    position: @board.position_at(client_y - area.y),
  }
}
