// What the editor asked for: a bar for each booking, in its position's row.
import icons { Icon }
import ../commands
import ../desk
import ../rules/adjustment { adjusted }
import ../rules/booking { Booking, position_name }
import ../rules/clock { Span, time_text }
import ../rules/story { Story }
import ../rules/stretching { Grip, step }
import ../selection
import ../spotlight
import ./axis { percent }
import ./board { Bar }
import ./gesture

pub view Schedule() {
  <div class="chart-heading">
    <h2>"What you've booked"</h2>
    if not desk.is_closed {
      <p>"Drag a bar to move it, or its ends to stretch it. Drag across a gap to book a story."</p>
    }
  </div>
  <div
    id="schedule"
    class="schedule hour-lines"
    class.closed={desk.is_closed}
    style.height="{gesture.board.height}px"
    on.pointerdown={gesture.press(:blank, event)}
    on.touchmove={if gesture.is_dragging { event.prevent_default() }}
  >
    for row in gesture.board.rows {
      <div class="track" style.top="{row.top}px" style.height="{row.height}px">
        <span class="row-name">{position_name(row.position)}</span>
      </div>
    }
    for bar in gesture.board.bars {
      saved = desk.saved_plan.bookings.get(bar.id) else continue
      <BookingBar bar={bar} saved={saved}/>
    }
    if gesture.board.bars.is_empty() and not desk.is_closed {
      <p class="invitation">"Drag across a row to book your first story."</p>
    }
    if gesture.sketch is some(sketch) {
      <div
        class="sketch"
        style.left="{percent(sketch.span.from)}%"
        style.width="{percent(sketch.span.length())}%"
        style.top="{gesture.board.rows[sketch.position].top}px"
      >
        {sketch.span.text()}
      </div>
    }
  </div>
}

// `bar` says which lane it's in. In a drag, the booking may have changed since that was worked out.
view BookingBar(bar: Bar, saved: Booking) {
  live is_held = desk.trial?.id == bar.id
  live booking = if @is_held and desk.trial is some(trial) {
    adjusted(saved, trial.adjustment)
  } else {
    saved
  }

  story = desk.plan.stories.get(@booking.story) else return
  pin_note = if @booking.is_pinned { ", pinned" } else { "" }

  <button
    id="booking-{Int(bar.id)}"
    class="bar plain"
    class.dimmed={spotlight.leaves_out(@booking.story)}
    class.held={@is_held}
    class.refused={@is_held and desk.is_trial_refused}
    aria-label="{story.headline}: booked {position_name(@booking.position)}, {@booking.span.text()}{pin_note}"
    aria-pressed={selection.id == bar.id}
    data-topic={story.topic}
    style.left="{percent(@booking.span.from)}%"
    style.width="{percent(@booking.span.length())}%"
    style.top="{gesture.board.top_while_held(bar, @booking.position)}px"
    on.click={selection.select(bar.id)}
    on.keydown={press_key(bar, event)}
    on.pointerdown={gesture.press(:bar(bar.id, :whole), event)}
    on.pointerenter={spotlight.shine_on(@booking.story)}
    on.pointerleave={spotlight.turn_off()}
  >
    <BarFace span={@booking.span} story={story} is_pinned={@booking.is_pinned}/>
    <span class="grip start" on.pointerdown={gesture.press(:bar(bar.id, :start), event)}></span>
    <span class="grip end" on.pointerdown={gesture.press(:bar(bar.id, :end), event)}></span>
  </button>
}

fn press_key(bar: Bar, key: KeyEvent) {
  if key.ctrl or key.meta or key.alt or gesture.is_dragging { return }
  if commands.is_for_a_bar(key) { selection.select(bar.id) }
  direction = key.key.strip_prefix("Arrow") else return
  key.prevent_default()
  key.stop_propagation()

  selection.select(bar.id)
  grip = if key.shift { Grip.end } else { Grip.whole }
  match direction {
    "Left" => selection.nudge(grip, -step)
    "Right" => selection.nudge(grip, step)
    "Up" => selection.move_down(-1)
    else => selection.move_down(1)
  }
}

// The hours that an embargo or an expiry takes from a booking are hatched.
view BarFace(span: Span, story: Story, is_pinned: Bool) {
  shared = if story.window() is some(hours) { span.shared_with(hours) } else { none }

  if shared is none {
    <span class="hatched wasted"><span>"{story.headline} (outside its hours)"</span></span>
  }

  in_date = shared else return
  (embargoed, expired) = (in_date.from - span.from, span.to - in_date.to)

  if embargoed > 0 {
    <span class="hatched embargoed" style.width="{share(embargoed, span)}%">
      <span><Icon name={icons.lock}/>{time_text(in_date.from)}</span>
    </span>
  }
  <span class="in-date">
    if is_pinned { <Icon name={icons.pin}/> }
    <span>{story.headline}</span>
  </span>
  if expired > 0 {
    <span class="hatched expired" style.width="{share(expired, span)}%">
      <span><Icon name={icons.hourglass}/>{time_text(in_date.to)}</span>
    </span>
  }
}

fn share(minutes: Int, span: Span) -> F64 { F64(minutes) * 100.0 / F64(span.length()) }
