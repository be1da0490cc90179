// The selected booking's details, to change exactly.
import icons { Icon }
import widgets/toasts
import ../desk
import ../forms
import ../rules/booking { Booking, position_count, position_name }
import ../rules/clock { time_text }
import ../rules/entry { read_span }
import ../selection

pub view Inspector() {
  <div class="inspector" tabindex="-1">
    if selection.id is some(id) and selection.booking is some(booking) {
      <BookingFields key={Int(id)} booking={booking}/>
    } else if desk.is_closed {
      <p class="muted">"Select a bar to see its exact times."</p>
    } else {
      <p class="muted">"Select a bar to set its exact times, pin it or remove it."</p>
    }
  </div>
}

view BookingFields(booking: Booking) {
  fn retime(from: Str, until: Str) {
    span = read_span(from, until) catch mistake {
      toasts.show(mistake.message, kind: :warning)
      return
    }

    selection.adjust(:retime(span))
  }

  story = desk.plan.stories.get(booking.story) else return
  (from, until) = (time_text(booking.span.from), time_text(booking.span.to))

  <strong data-topic={story.topic}>{story.headline}</strong>
  <select
    aria-label="Booked position"
    disabled={desk.is_closed}
    value={booking.position}
    on.change={selection.adjust(:move(value))}
  >
    for position in 0..position_count {
      <option value={position}>{position_name(position)}</option>
    }
  </select>
  <span class="hours">
    <input
      class="time-field"
      aria-label="Booked from"
      disabled={desk.is_closed}
      value={from}
      on.change={retime(value, until)}
    />
    "to"
    <input
      class="time-field"
      aria-label="Booked until"
      disabled={desk.is_closed}
      value={until}
      on.change={retime(from, value)}
    />
  </span>
  <button
    aria-pressed={booking.is_pinned}
    disabled={desk.is_closed}
    on.click={selection.toggle_pin()}
  >
    <Icon name={icons.pin}/>"Pin"
  </button>
  <button class="ghost" disabled={desk.is_closed} on.click={forms.edit_story(booking.story)}>
    <Icon name={icons.pencil}/>"Edit story"
  </button>
  <button class="ghost" disabled={desk.is_closed} on.click={selection.unbook()}>
    <Icon name={icons.x}/>"Unbook"
  </button>
}
