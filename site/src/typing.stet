// The times that are being typed over a bar's. The two are saved together, or not at all.
//
// They're saved on Enter, or when the focus leaves their fields. But a save redraws the page, so if
// a press takes the focus, they wait until it ends, or what was pressed could move or change before
// its click. A press ends once the click's own handlers have run. If it has no click, it ends at
// the next key, or a frame after it's let go. controls.stet has them saved sooner for a handler
// that depends on them.
import browser
import ./desk
import ./leaving { ask_before_leaving }
import ./rules/booking { BookingId }
import ./rules/hours_draft { HoursDraft }

// A press that leaves the focus in the fields goes from `pressing` back to `typing`.
type Stage = typing | pressing | left_by_a_press

data Typed { id: BookingId, hours: HoursDraft, stage: Stage = :typing }

var typed: Typed? = none

pub live is_waiting = @typed is not none

pub fn hours_of(id: BookingId) -> HoursDraft {
  if @typed is some(it) and it.id == id { it.hours } else { HoursDraft {} }
}

pub fn enter(id: BookingId, hours: HoursDraft) { @typed = Typed { id, hours } }

pub fn leave() {
  if @typed?.stage == :pressing { move_on(:left_by_a_press) } else { save() }
}

// The fields have gone. If that's because a press selected another bar, the times are still saved.
pub fn abandon() {
  if @typed?.stage != :left_by_a_press { @typed = none }
}

pub fn save() {
  entered = @typed.take() else return
  date = copy desk.date
  problem =
    desk.step(nights => nights.change_plan(date, plan => entered.hours.save(entered.id, edit plan)))
  desk.warn_of(problem)
}

task follow_presses {
  run while @is_waiting

  // A finger moves the focus with a mousedown, after it has lifted. A disabled button sends none.
  window.on_pointerdown(_ => begin_press(), capture: true)
  window.on_mousedown(_ => begin_press(), capture: true)
  window.on_click(_ => end_press())
  window.on_keydown(_ => end_press(), capture: true)
  loop {
    await Window.wait_for(["pointerup", "mouseup", "pointercancel", "contextmenu"])
    _ = await Window.next_frame()
    end_press()
  }
}

fn begin_press() {
  if @typed?.stage == :typing { move_on(:pressing) }
}

fn end_press() {
  if @typed?.stage == :left_by_a_press { save() } else { move_on(:typing) }
}

fn move_on(stage: Stage) {
  if edit @typed is some(it) { it.stage = stage }
}

task guard_entries {
  run while @is_waiting

  await ask_before_leaving()
}
