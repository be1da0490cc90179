// What readers get. Each story is a ribbon, which bends to another row when the story is moved.
import icons { Icon }
import ../controls
import ../desk
import ../playhead
import ../rules/booking { position_count, position_name }
import ../rules/clock { night_length }
import ../rules/editions { Run, Standing, moves_between }
import ../spotlight
import ./axis { minute_at, percent }

// These are in pixels.
const row_height = 36
const ribbon_height = 24
const chart_height = position_count * row_height

// A bend takes this many minutes from the runs on either side of it.
const bend_minutes = 8

pub view FlowChart() {
  var is_scrubbing = false
  live moves = moves_between(desk.runs)

  fn scrub(pointer: PointerEvent) {
    if @is_scrubbing { playhead.go_to(minute_at(pointer.x, pointer.width)) }
  }

  <div class="chart-heading">
    <h2>"What readers get"</h2>
    <ul class="legend">
      <li><i></i>"As booked"</li>
      <li><i class="moved_up"></i>"Moved up"</li>
      <li><i class="pushed"></i>"Pushed down"</li>
      <li><i class="filler"></i>"From reserve"</li>
      <li><Icon name={icons.pin}/>"Pinned"</li>
    </ul>
  </div>
  <div
    class="flow-chart hour-lines"
    style.height="{chart_height}px"
    on.pointerdown={
      @is_scrubbing = event.button == 0
      if @is_scrubbing { controls.act_as_pressed(() => scrub(event)) }
    }
    on.pointermove={scrub(event)}
    on.pointerup={@is_scrubbing = false}
    on.pointercancel={@is_scrubbing = false}
  >
    for position in 0..position_count {
      <p class="position" style.height="{row_height}px">
        <span class="row-name">{position_name(position)}</span>
      </p>
    }
    <svg viewBox="0 0 {night_length} {chart_height}" preserveAspectRatio="none" aria-hidden="true">
      for i, (from, to) in @moves key i { <Bend from={from} to={to}/> }
    </svg>
    for i, run in desk.runs key i {
      <Ribbon
        run={run}
        bends_in={@moves.any(((_, to)) => to == run)}
        bends_out={@moves.any(((from, _)) => from == run)}
      />
    }
  </div>
}

view Ribbon(run: Run, bends_in: Bool, bends_out: Bool) {
  story = desk.plan.stories.get(run.story) else return
  from = run.span.from + if bends_in { bend_length(run) } else { 0 }
  to = run.span.to - if bends_out { bend_length(run) } else { 0 }
  description =
    "{story.headline}: {position_name(run.position)}, {run.span.text()}{note(run.standing)}"

  <div
    class="ribbon {run.standing.name}"
    class.starts={not bends_in}
    class.ends={not bends_out}
    class.dimmed={spotlight.leaves_out(run.story)}
    role="img"
    aria-label={description}
    data-tip={description}
    data-topic={story.topic}
    style.left="{percent(from)}%"
    style.width="{percent(to - from)}%"
    style.top="{top_of(run.position)}px"
    style.height="{ribbon_height}px"
    on.pointerenter={spotlight.shine_on(run.story)}
    on.pointerleave={spotlight.turn_off()}
  >
    if run.standing == :pinned { <Icon name={icons.pin}/> }
    if run.standing == :moved_up { <Icon name={icons.arrow_up}/> }
    <span>{story.headline}</span>
  </div>
}

view Bend(from: Run, to: Run) {
  story = desk.plan.stories.get(from.story) else return
  (left, middle, right) =
    (from.span.to - bend_length(from), from.span.to, to.span.from + bend_length(to))
  (start, end) = (top_of(from.position), top_of(to.position))
  (start_foot, end_foot) = (start + ribbon_height, end + ribbon_height)

  <path
    class.dimmed={spotlight.leaves_out(from.story)}
    data-topic={story.topic}
    d="M{left} {start} C{middle} {start} {middle} {end} {right} {end} V{end_foot} C{middle} {end_foot} {middle} {start_foot} {left} {start_foot}Z"
  />
}

fn top_of(position: Int) -> Int { position * row_height + (row_height - ribbon_height) / 2 }

fn bend_length(run: Run) -> Int { min(bend_minutes, run.span.length() / 3) }

table note(standing: Standing) -> Str {
  :as_booked => ""
  :pinned    => ", pinned"
  :moved_up  => ", moved up"
  :pushed    => ", pushed down"
  :filler    => ", from reserve"
}
