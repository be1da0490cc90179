// The plan that's being worked on, which is saved in the browser, and the night that follows from
// it. While an earlier night is being looked at, that stands in for it, and nothing can be changed.
import json
import storage
import extra/undo
import widgets/toasts
import ./leaving { ask_before_leaving }
import ./rules/adjustment { Adjustment, adjust }
import ./rules/booking { BookingId }
import ./rules/editions { editions_of, runs_of }
import ./rules/mistake { Mistake }
import ./rules/nights { Night, Nights, read_saved, read_undated }
import ./rules/plan { Plan, Refusal }
import ./rules/refusal_wording { explain }
import ./rules/sample { sample_plan }
import ./tonight

const storage_key = "plan"

pub const closed_warning = "This night is closed, so it can't be changed."

// What would be done to a booking if the bar that's being dragged were dropped now.
pub data Trial { id: BookingId, adjustment: Adjustment }

pub var trial: Trial? = none
var history = undo.History<Nights>.new(max_steps: 200)
var opened_on = tonight.by_the_clock()

// This is the night itself, since another tab could move it in the list.
var looked_up: Frozen<Night>? = none

// The nights share a slot, so that closing one and starting the next is saved whole or not at all.
// Undo would erase another tab's work, so the history ends wherever that comes in.
live saved = storage.slot(
  storage_key,
  Nights(Night { date: @opened_on, plan: sample_plan() }),
  from_text: text => read_saved(text, @opened_on),
  on.outside_change: @history.clear(),
)

pub live earlier_nights = @saved.value.earlier
pub live is_closed = @looked_up is not none
pub live night = if @looked_up is some(closed) { closed.value } else { @saved.value.current }
pub live date = @night.date
pub live saved_plan = @night.plan
pub live is_save_unreadable = @saved.is_unreadable

live tried_plan = if @trial is some(it) { with_trial(@saved_plan, it) } else { none }
pub live is_trial_refused = @trial is not none and @tried_plan is none

pub live plan = @tried_plan else @saved_plan
pub live editions = editions_of(@plan)
pub live runs = runs_of(@editions)

pub live can_undo = not @is_closed and @history.can_undo()
pub live can_redo = not @is_closed and @history.can_redo()

task guard_unsaved_plan {
  run while @saved.has_failed

  await ask_before_leaving()
}

// An undated plan is saved as soon as it has been given a date, or tomorrow would give it another.
// The slot wouldn't save it, since it sees no change.
task keep_the_date {
  text = Storage.get(:local, storage_key) else return
  dated = read_undated(text, @opened_on) else return
  if not Storage.set_if_unchanged(:local, storage_key, text, json.encode(dated)) {
    warn_of("Your plan's date couldn't be saved. To keep it, save the plan to a file.")
  }
}

fn with_trial(before: Plan, tried: Trial) -> Plan? {
  var changed = copy before
  adjust(edit changed, tried.id, tried.adjustment) catch _ { return none }
  changed
}

// With none, this goes back to the current night.
pub fn look_up(earlier: Frozen<Night>?) { @looked_up = earlier }

pub fn try_out(next: Trial?) {
  if next != @trial { @trial = next }
}

// Makes a change as one step of the history, or says why it was refused. A control doesn't call
// this or the next two itself, but goes through controls.stet.
pub fn step(make: fn(edit Nights) fails Refusal | Mistake) -> Text? {
  if @is_closed { return closed_warning }
  var changed = copy @saved.value
  @history.change(edit changed, it => make(edit it)) catch problem {
    return match problem {
      Mistake(mistake) => mistake.message
      Refusal(refusal) => explain(refusal, @saved_plan)
    }
  }

  save(changed)
}

pub fn step_back() {
  var changed = copy @saved.value
  if @can_undo and @history.undo(edit changed) { warn_of(save(changed)) }
}

pub fn step_forward() {
  var changed = copy @saved.value
  if @can_redo and @history.redo(edit changed) { warn_of(save(changed)) }
}

// A tab that was frozen may not have heard of another's save. It then shows that plan in place of
// saving over it, and the result says so.
fn save(changed: Nights) -> Text? {
  shown = copy @saved.value
  is_saved = @saved.change(stored => {
    if stored != shown { return false }
    stored = copy changed
    true
  })

  if is_saved { return none }
  "That wasn't done, since another tab had changed the plan. Look it over, and try again."
}

pub fn warn_of(problem: Text?) {
  if problem is some(message) { toasts.show(message, kind: :warning) }
}
