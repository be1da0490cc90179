// The plan that's being worked on, which is saved in the browser, and the night that follows from
// it. While an earlier night is being looked at, that stands in for it, and nothing can be changed.
import browser
import json
import storage
import time { Date }
import extra/undo
import widgets/toasts
import ./leaving { ask_before_leaving }
import ./rules/adjustment { Adjustment, adjust }
import ./rules/booking { BookingId }
import ./rules/entry { Mistake, explain }
import ./rules/night { editions_of, runs_of }
import ./rules/nights { Night, Nights, read_saved, read_undated }
import ./rules/plan { Plan, Refusal }
import ./rules/sample { sample_plan }
import ./tonight
import ./typing

const storage_key = "plan"

pub const closed_warning = "This night is closed, so it can't be changed."

// What would be done to a booking if the bar that's being dragged were dropped now.
pub data Trial { id: BookingId, adjustment: Adjustment }

pub var trial: Trial? = none
var history = undo.History<Nights>.new(max_steps: 200)
var opened_on = tonight.by_the_clock()

// This is the night itself, since another tab could move it in the list.
var looked_up: Frozen<Night>? = none

// The nights share a slot, so that closing one and starting the next is saved whole or not at all.
// Undo would erase another tab's work, so the history ends wherever that comes in.
live saved = storage.slot(
  storage_key,
  Nights(Night { date: @opened_on, plan: sample_plan() }),
  from_text: text => read_saved(text, @opened_on),
  on.outside_change: @history.clear(),
)

pub live earlier_nights = @saved.value.earlier
pub live is_closed = @looked_up is not none
pub live night = if @looked_up is some(closed) { closed.value } else { @saved.value.current }
pub live date = @night.date
pub live saved_plan = @night.plan
pub live is_save_unreadable = @saved.is_unreadable

live tried_plan = if @trial is some(it) { with_trial(@saved_plan, it) } else { none }
pub live is_trial_refused = @trial is not none and @tried_plan is none

pub live plan = @tried_plan else @saved_plan
pub live editions = editions_of(@plan)
pub live runs = runs_of(@editions)

pub live can_undo = not @is_closed and @history.can_undo()
pub live can_redo = not @is_closed and @history.can_redo()

task guard_unsaved_plan {
  run while @saved.has_failed

  await ask_before_leaving()
}

// An undated plan is saved as soon as it has been given a date, or tomorrow would give it another.
// The slot wouldn't save it, since it sees no change.
task keep_the_date {
  text = Storage.get(:local, storage_key) else return
  dated = read_undated(text, @opened_on) else return
  if not Storage.set_if_unchanged(:local, storage_key, text, json.encode(dated)) {
    warn_of("Your plan's date couldn't be saved. To keep it, save the plan to a file.")
  }
}

fn with_trial(before: Plan, tried: Trial) -> Plan? {
  var changed = copy before
  adjust(edit changed, tried.id, tried.adjustment) catch _ { return none }
  changed
}

// With none, this goes back to the current night.
pub fn look_up(earlier: Frozen<Night>?) { @looked_up = earlier }

pub fn try_out(next: Trial?) {
  if next != @trial { @trial = next }
}

// Makes a change as one step of the history. If any of it is refused, none of it is made, and the
// result says why.
pub fn change(meant_for: Date, make: fn(edit Plan) fails Refusal | Mistake) -> Text? {
  step(nights => nights.change_plan(meant_for, plan => make(edit plan)))
}

pub fn switch_to(next: Night) -> Text? { step(nights => nights.current = copy next) }

pub fn start_next_night(closing: Date, chosen: Date) -> Text? {
  step(nights => nights.start_next(closing, chosen))
}

// Times that she has typed were asked for first, so they're saved first. That goes for Undo and
// Redo too.
fn step(make: fn(edit Nights) fails Refusal | Mistake) -> Text? {
  typing.save()
  if @is_closed { return closed_warning }
  var changed = copy @saved.value
  @history.change(edit changed, it => make(edit it)) catch problem {
    return match problem {
      Mistake(mistake) => mistake.message
      Refusal(refusal) => explain(refusal, @saved_plan)
    }
  }

  save(changed)
}

// The same, for a change that has no form in which to say why it was refused. Returns whether it
// was made.
pub fn change_or_warn(make: fn(edit Plan) fails Refusal | Mistake) -> ignorable Bool {
  problem = change(copy @date, plan => make(edit plan))
  warn_of(problem)
  problem is none
}

pub fn undo_change() {
  typing.save()
  var changed = copy @saved.value
  if @can_undo and @history.undo(edit changed) { warn_of(save(changed)) }
}

pub fn redo_change() {
  typing.save()
  var changed = copy @saved.value
  if @can_redo and @history.redo(edit changed) { warn_of(save(changed)) }
}

// A tab that was frozen may not have heard of another's save. It then shows that plan in place of
// saving over it, and the result says so.
fn save(changed: Nights) -> Text? {
  shown = copy @saved.value
  is_saved = @saved.change(stored => {
    if stored != shown { return false }
    stored = copy changed
    true
  })

  if is_saved { return none }
  "That wasn't done, since another tab had changed the plan. Look it over, and try again."
}

// The file is written once any typed times are saved, so it agrees with the plan that's then on
// screen. If `write` gives none, there's no file. Returns what it gave.
pub fn download(name: Str, write: fn() -> Text?) -> ignorable Text? {
  typing.save()
  text = try write()
  Files.download(File([text], name))
  text
}

pub fn warn_of(problem: Text?) {
  if problem is some(message) { toasts.show(message, kind: :warning) }
}
