// Follows a drag on the schedule. The rest of the page shows what it would do, but the plan only
// changes at the drop.
import browser
import page { Rect }
import extra/sortable/dragging { Point }
import ../controls
import ../desk
import ../forms
import ../rules/adjustment { adjust }
import ../rules/booking { BookingId, Position }
import ../rules/clock { Minute, Span }
import ../rules/stretching { Grip, drawn }
import ../selection
import ../steady
import ./axis { minute_at }
import ./board { Board, board_of }

data Spot { minute: Minute, position: Position }
pub type Hold = bar(BookingId, Grip) | blank
pub data Sketch { position: Position, span: Span }

// A drag is measured against the schedule as it was pressed, so that only the pointer and scrolling
// can move a bar, whatever happens to the page meanwhile.
data Press { board: Board, area: Rect, scrolled: Point, pointer: Point }

live drag = dragging.drag<Hold>(
  on.lift: controls.act(() => lift(value)),
  on.follow: follow(),
  on.drop: drop(),
  on.cancel: let_go(),
)

pub live is_pressed = @drag.is_pressed
pub live is_dragging = @drag.is_lifted

var last_press: Press? = none
var held: Hold? = none

// The rows and lanes stay as they are until she lets go.
pub live board = if @is_pressed and @last_press is some(it) {
  it.board
} else {
  board_of(desk.saved_plan)
}

// The outline of a new booking, while it's being drawn on an empty part of a row.
pub var sketch: Sketch? = none

pub fn press(hold: Hold, pointer: PointerEvent) {
  pointer.stop_propagation()
  if desk.is_closed { return }
  pressed = Press {
    board: @board,
    area: page.rect("#schedule") else panic("the schedule is always drawn"),
    scrolled: scrolled(),
    pointer: Point { x: pointer.client_x, y: pointer.client_y },
  }

  if @drag.begin(hold, pointer.handle) {
    @last_press = pressed
    steady.measure()
  }
}

task follow_scrolling {
  run while @is_dragging

  window.on_scroll(_ => follow(), capture: true)
  await sleep(forever)
}

fn lift(hold: Hold) {
  // A resting finger doesn't take the focus.
  if document.active_element?.as<HTMLInputElement>() is some(field) { field.blur() }
  @held = hold
  selection.select(if hold is :bar(id, _) { id } else { none })
  follow()
}

fn follow() {
  pressed = copy (@last_press else return)
  steady.measure()
  pressed_at = pressed.spot_at(pressed.pointer, pressed.scrolled)
  now = pressed.spot_at(@drag.pointer, scrolled())
  match copy (@held else return) {
    :bar(id, grip) => {
      minutes = now.minute - pressed_at.minute
      desk.try_out(desk.Trial { id, adjustment: :drag(grip, minutes, now.position) })
    }
    :blank => @sketch = Sketch {
      position: pressed_at.position,
      span: drawn(pressed_at.minute, now.minute),
    }
  }
}

fn drop() {
  if copy desk.trial is some(trial) {
    controls.change_or_warn(plan => adjust(edit plan, trial.id, trial.adjustment))
  }

  if @sketch is some(outline) { forms.book(outline.position, outline.span) }
  let_go()
}

pub fn cancel() {
  @drag.stop()
  let_go()
}

fn let_go() {
  (@held, @sketch) = (none, none)
  desk.try_out(none)
}

fn Press.spot_at(self, pointer: Point, scrolled_now: Point) -> Spot {
  Spot {
    minute: minute_at(pointer.x - @area.x + scrolled_now.x - @scrolled.x, @area.width),
    position: @board.position_at(pointer.y - @area.y + scrolled_now.y - @scrolled.y),
  }
}

// The charts scroll sideways, and the page up and down.
fn scrolled() -> Point {
  charts = document.get_element_by_id("charts") else panic("the charts are always drawn")
  Point { x: charts.scroll_left, y: window.scroll_y }
}
