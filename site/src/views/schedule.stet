// What the editor asked for: a bar for each booking, in its position's row.
import icons { Icon }
import ../desk
import ../rules/booking { Booking, position_name }
import ../rules/clock { Span, time_text }
import ../rules/story { Story }
import ../selection
import ../spotlight
import ./axis { percent }
import ./board { board_of }

pub view Schedule() {
  live board = board_of(desk.plan)

  <div class="chart-heading">
    <h2>"What you've booked"</h2>
  </div>
  <div class="schedule hour-lines" style.height="{@board.height}px">
    for row in @board.rows {
      <div class="track" style.top="{row.top}px" style.height="{row.height}px">
        <span class="row-name">{position_name(row.position)}</span>
      </div>
    }
    for bar in @board.bars {
      <BookingBar
        booking={bar.booking}
        top={bar.top}
        aria-pressed={selection.id == bar.id}
        on.click={selection.select(bar.id)}
        on.pointerenter={spotlight.shine_on(bar.booking.story)}
        on.pointerleave={spotlight.turn_off()}
      />
    }
  </div>
}

view BookingBar(booking: Booking, top: Int, ...button) {
  story = desk.plan.stories.get(booking.story) else return
  pin_note = if booking.is_pinned { ", pinned" } else { "" }

  <button
    class="bar plain"
    class.dimmed={spotlight.leaves_out(booking.story)}
    aria-label="{story.headline}: booked {position_name(booking.position)}, {booking.span.text()}{pin_note}"
    data-topic={story.topic}
    style.left="{percent(booking.span.from)}%"
    style.width="{percent(booking.span.length())}%"
    style.top="{top}px"
    ...
  >
    <BarFace span={booking.span} story={story} is_pinned={booking.is_pinned}/>
  </button>
}

// The hours that an embargo or an expiry takes from a booking are hatched.
view BarFace(span: Span, story: Story, is_pinned: Bool) {
  embargoed = (story.embargo - span.from).clamp(0, span.length())
  expired = (span.to - story.expiry).clamp(0, span.length())

  if embargoed > 0 {
    <span class="hatched embargoed" style.width="{share(embargoed, span)}%">
      <span><Icon name={icons.lock}/>{time_text(story.embargo)}</span>
    </span>
  }
  if embargoed + expired < span.length() {
    <span class="in-date">
      if is_pinned { <Icon name={icons.pin}/> }
      <span>{story.headline}</span>
    </span>
  }
  if expired > 0 {
    <span class="hatched expired" style.width="{share(expired, span)}%">
      <span><Icon name={icons.hourglass}/>{time_text(story.expiry)}</span>
    </span>
  }
}

fn share(minutes: Int, span: Span) -> F64 { F64(minutes) * 100.0 / F64(span.length()) }
