// How a control acts on the plan. Times that the editor has typed were asked for before whatever
// she does next, so `act` saves them first, and the control gives what it would have after Enter.
//
// - A control that changes the plan or downloads a file calls a function here. package.stet allows
//   no other way. One that moves the clock calls the playhead, which comes here too.
// - Any other handler that goes by the plan, or by where it's drawn, puts its work inside `act`.
// - If it does that on pointerdown, it uses `act_as_pressed` instead.
// - The rest need nothing, since typing.stet saves the times when the press ends.
import browser
import time { Date }
import ./desk
import ./rules/mistake { Mistake }
import ./rules/nights { Night }
import ./rules/plan { Plan, Refusal }
import ./steady
import ./typing

// `deed` has to read the plan for itself, since what was read before may be out of date. One `act`
// can be inside another, and then finds nothing to save.
pub fn act<T>(deed: fn() -> T) -> T {
  typing.save()
  deed()
}

// The click is still to come, so the save mustn't slide another control under the pointer.
pub fn act_as_pressed(deed: fn()) {
  if typing.is_waiting { steady.until_click() }
  act(deed)
}

// Makes a change as one step for Undo. If any of it is refused, none of it is made, and the result
// says why.
pub fn change(meant_for: Date, make: fn(edit Plan) fails Refusal | Mistake) -> Text? {
  act(() => desk.step(nights => nights.change_plan(meant_for, plan => make(edit plan))))
}

// The same, for a change that has no form in which to say why it was refused.
pub fn change_or_warn(make: fn(edit Plan) fails Refusal | Mistake) {
  desk.warn_of(change(copy desk.date, plan => make(edit plan)))
}

pub fn switch_to(next: Night) -> Text? {
  act(() => desk.step(nights => nights.current = copy next))
}

pub fn start_next_night(closing: Date, chosen: Date) -> Text? {
  act(() => desk.step(nights => nights.start_next(closing, chosen)))
}

pub fn undo() { act(() => desk.step_back()) }

pub fn redo() { act(() => desk.step_forward()) }

// If `write` gives none, there's no file. Returns what it gave.
pub fn download(name: Str, write: fn() -> Text?) -> ignorable Text? {
  text = try act(write)
  Files.download(File([text], name))
  text
}
