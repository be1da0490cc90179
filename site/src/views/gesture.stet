// Follows a drag on the schedule. The rest of the page shows what it would do, but the plan only
// changes at the drop.
import browser
import page
import extra/sortable/dragging
import ../desk
import ../forms
import ../rules/adjustment { adjust }
import ../rules/booking { BookingId, Position }
import ../rules/clock { Minute, Span }
import ../rules/stretching { Grip, drawn }
import ../selection
import ./axis { minute_at }
import ./board { board_of }

data Spot { minute: Minute, position: Position }
pub type Hold = bar(BookingId, Grip) | blank
pub data Sketch { position: Position, span: Span }

pub live board = board_of(desk.saved_plan)

live drag = dragging.drag<Hold>(
  on.lift: lift(value),
  on.follow: follow(),
  on.drop: drop(),
  on.cancel: let_go(),
)

pub live is_dragging = @drag.is_lifted

var pressed_at = Spot { minute: 0, position: 0 }
var held: Hold? = none

// The outline of a new booking, while it's being drawn on an empty part of a row.
pub var sketch: Sketch? = none

pub fn press(hold: Hold, pointer: PointerEvent) {
  pointer.stop_propagation()
  if desk.is_closed { return }

  // A field sends what was typed when it loses the focus, which a resting finger doesn't take.
  if document.active_element?.as<HTMLInputElement>() is some(field) { field.blur() }
  if @drag.begin(hold, pointer.handle) { @pressed_at = spot_at(pointer.client_x, pointer.client_y) }
}

fn lift(hold: Hold) {
  @held = hold
  selection.select(if hold is :bar(id, _) { id } else { none })
  follow()
}

fn follow() {
  now = spot_at(@drag.pointer.x, @drag.pointer.y)
  match copy (@held else return) {
    :bar(id, grip) => {
      minutes = now.minute - @pressed_at.minute
      desk.try_out(desk.Trial { id, adjustment: :drag(grip, minutes, now.position) })
    }
    :blank => @sketch = Sketch {
      position: @pressed_at.position,
      span: drawn(@pressed_at.minute, now.minute),
    }
  }
}

fn drop() {
  if copy desk.trial is some(trial) {
    desk.change_or_warn(plan => adjust(edit plan, trial.id, trial.adjustment))
  }

  if @sketch is some(outline) { forms.book(outline.position, outline.span) }
  let_go()
}

pub fn cancel() {
  @drag.stop()
  let_go()
}

fn let_go() {
  (@held, @sketch) = (none, none)
  desk.try_out(none)
}

fn spot_at(client_x: F64, client_y: F64) -> Spot {
  area = page.rect("#schedule") else panic("the schedule is always drawn")
  Spot {
    minute: minute_at(client_x - area.x, area.width),
    position: @board.position_at(client_y - area.y),
  }
}
