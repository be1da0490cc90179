// What's being typed over the selected bar's times. The two are saved together, or not at all.
import browser
import ./desk
import ./leaving { ask_before_leaving }
import ./rules/booking { BookingId }
import ./rules/entry { HoursDraft }
import ./selection

// A save redraws the page. So if she leaves the fields by pressing something, it waits until that
// has had its click, or else it could move or change under the pointer first. A handler that reads
// or changes the plan comes before that, so it has to call `save` itself.
type Stage = typing | pressing | left_by_a_press

data Typed { id: BookingId, hours: HoursDraft, stage: Stage = :typing }

var typed: Typed? = none

pub live is_waiting = @typed is not none
pub live hours = if @typed is some(it) and it.id == selection.id { it.hours } else { HoursDraft {} }

// The fields go away with the selection, as they do on Escape, and are sent no event for it. And if
// another tab replaces the night, the same id can be another story's booking.
task forget_with_the_fields {
  restart on selection.id, selection.booking?.story

  if @typed?.stage != :left_by_a_press { @typed = none }
}

task follow_presses {
  run while @is_waiting

  // A finger moves the focus with a mousedown, after it has lifted. A disabled button sends none.
  window.on_pointerdown(_ => begin_press(), capture: true)
  window.on_mousedown(_ => begin_press(), capture: true)
  window.on_click(_ => end_press())
  window.on_keydown(_ => end_press(), capture: true)

  // Some presses end with no click.
  loop {
    await Window.wait_for(["pointerup", "mouseup", "pointercancel", "contextmenu"])
    _ = await Window.next_frame()
    end_press()
  }
}

fn begin_press() {
  if @typed?.stage == :typing { move_on(:pressing) }
}

fn end_press() {
  if @typed?.stage == :left_by_a_press { save() } else { move_on(:typing) }
}

fn move_on(stage: Stage) {
  if edit @typed is some(it) { it.stage = stage }
}

task guard_entries {
  run while @is_waiting

  await ask_before_leaving()
}

pub fn enter(entered: HoursDraft) {
  @typed = Typed { id: selection.id else return, hours: entered }
}

pub fn leave() {
  if @typed?.stage == :pressing { move_on(:left_by_a_press) } else { save() }
}

pub fn save() {
  entered = @typed.take() else return
  desk.change_or_warn(plan => entered.hours.save(entered.id, edit plan))
}
