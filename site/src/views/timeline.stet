// The clock, and the charts that share its hours.
import icons { Icon }
import ../desk
import ../playhead
import ../rules/calendar { night_name }
import ../rules/clock { night_length, time_text }
import ./axis { percent }
import ./clock_slider { ClockSlider }
import ./flow_chart { FlowChart }
import ./inspector { Inspector }
import ./report_marks { ReportMarks, ReportSummary }
import ./schedule { Schedule }

pub view Timeline() {
  <section class="timeline" aria-label="The night">
    <header><Transport/><ReportSummary/></header>
    <div id="charts" class="scroller">
      <div class="charts">
        <Ruler/>
        <FlowChart/>
        <ReportMarks/>
        <Schedule/>
        <div class="hours" aria-hidden="true">
          <div class="playhead" style.left="{percent(playhead.minute)}%"></div>
        </div>
      </div>
    </div>
    <Inspector/>
  </section>
}

view Transport() {
  live play_label = if playhead.is_playing { "Pause" } else { "Play the night" }

  <div class="transport">
    <div>
      <p class="clock">{time_text(playhead.minute)}</p>
      <p class="night-name">
        {night_name(desk.date)}
        if desk.is_closed { " " <span class="badge primary">"Closed"</span> }
      </p>
    </div>
    <button
      class="ghost icon"
      aria-label="Previous change"
      data-tip="Previous change"
      on.click={playhead.go_to_previous_change()}
    >
      <Icon name={icons.skip_back}/>
    </button>
    <button class="play" on.click={playhead.play_or_pause()}>
      <Icon name={if playhead.is_playing { icons.pause } else { icons.play }}/>
      {@play_label}
    </button>
    <button
      class="ghost icon"
      aria-label="Next change"
      data-tip="Next change"
      on.click={playhead.go_to_next_change()}
    >
      <Icon name={icons.skip_forward}/>
    </button>
  </div>
}

view Ruler() {
  <div class="ruler">
    for minute in 0..night_length by 60 { <span aria-hidden="true">{time_text(minute)}</span> }
    <ClockSlider class="slider" aria-label="Clock"/>
  </div>
}
