// What's being typed over the selected bar's times. The two are saved together, or not at all.
import ./desk
import ./leaving { ask_before_leaving }
import ./rules/booking { BookingId }
import ./rules/entry { HoursDraft }
import ./selection

data Typed { id: BookingId, hours: HoursDraft }

var typed: Typed? = none

pub live hours = if @typed is some(it) and it.id == selection.id { it.hours } else { HoursDraft {} }

// The fields go away with the selection, as they do on Escape, and are sent no event for it.
task forget_with_the_fields {
  restart on selection.id

  @typed = none
}

task guard_entries {
  run while @typed is not none

  await ask_before_leaving()
}

pub fn enter(entered: HoursDraft) {
  @typed = Typed { id: selection.id else return, hours: entered }
}

pub fn save() {
  entered = @typed.take() else return
  desk.change_or_warn(plan => entered.hours.save(entered.id, edit plan))
}
