// The selected booking's details, to change exactly.
import browser
import icons { Icon }
import ../desk
import ../forms
import ../rules/booking { Booking, BookingId }
import ../rules/clock { Span, time_text }
import ../rules/hours_draft { HoursDraft }
import ../selection
import ../typing
import ./position_options { PositionOptions }

pub view Inspector() {
  // The fields go away with the selection, as they do on Escape, and are sent no event for it. And
  // if another tab replaces the night, the same id can be another story's booking.
  task abandon_typing_with_the_fields {
    restart on selection.id, selection.booking?.story

    typing.abandon()
  }

  <div class="inspector" tabindex="-1">
    if selection.id is some(id) and selection.booking is some(booking) {
      <BookingFields key={Int(id)} id={id} booking={booking}/>
    } else if desk.is_closed {
      <p class="muted">"Select a bar to see its exact times."</p>
    } else {
      <p class="muted">"Select a bar to set its exact times, pin it or remove it."</p>
    }
  </div>
}

view BookingFields(id: BookingId, booking: Booking) {
  story = desk.plan.stories.get(booking.story) else return

  <strong data-topic={story.topic}>{story.headline}</strong>
  <select
    aria-label="Booked position"
    disabled={desk.is_closed}
    value={booking.position}
    on.change={selection.adjust(:move(value))}
  >
    <PositionOptions/>
  </select>
  <Hours id={id} span={booking.span}/>
  <button
    aria-pressed={booking.is_pinned}
    disabled={desk.is_closed}
    on.click={selection.toggle_pin()}
  >
    <Icon name={icons.pin}/>"Pin"
  </button>
  <button class="ghost" disabled={desk.is_closed} on.click={forms.edit_story(booking.story)}>
    <Icon name={icons.pencil}/>"Edit story"
  </button>
  <button class="ghost" disabled={desk.is_closed} on.click={selection.unbook()}>
    <Icon name={icons.x}/>"Unbook"
  </button>
}

view Hours(id: BookingId, span: Span) {
  live typed = typing.hours_of(id)

  <span
    class="hours"
    on.keydown={if event.key == "Enter" { typing.save() }}
    on.focusout={if not keeps_the_focus(event.handle) { typing.leave() }}
  >
    <input
      class="time-field"
      aria-label="Booked from"
      disabled={desk.is_closed}
      value={@typed.from else time_text(span.from)}
      on.input={typing.enter(id, HoursDraft { ..@typed, from: value })}
    />
    "to"
    <input
      class="time-field"
      aria-label="Booked until"
      disabled={desk.is_closed}
      value={@typed.until else time_text(span.to)}
      on.input={typing.enter(id, HoursDraft { ..@typed, until: value })}
    />
  </span>
}

// The focus is going to the other field, or else to another window, from which it will come back.
fn keeps_the_focus(focusout: EventHandle) -> Bool {
  next = browser.event_of(focusout)?.as<FocusEvent>()?.related_target?.as<HTMLElement>()
  (next else document.active_element)?.matches(".time-field") == true
}
