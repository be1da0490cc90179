// The report. Each finding leads to its minute, or to its story.
import icons { Icon }
import ../controls
import ../desk
import ../forms
import ../playhead
import ../reporting
import ../rules/clock { length_text }
import ../rules/report { Finding, Limits }
import ../rules/story { StoryId }
import ../selection
import ./report_wording { describe, reason }

const lead_choices = [60, 120, 180, 240, 300, 360, 480]
const page_choices = [30, 60, 90, 120, 180, 240]

pub view ReportView() {
  <div class="report">
    <section class="stale">
      <h3>"Stale stretches"</h3>
      <Findings findings={reporting.report.stale} if_none="Nothing stands still for too long."/>
      <StaleLimits limits={reporting.limits}/>
    </section>
    <section class="crowded">
      <h3>"Crowded topics"</h3>
      <Findings findings={reporting.report.crowded} if_none="No topic takes over the page."/>
      <CrowdLimit limits={reporting.limits}/>
    </section>
    <section class="unseen">
      <h3>"Never seen"</h3>
      <UnseenStories/>
    </section>
    <section class="flaws">
      <h3>"Holes and clashes"</h3>
      <Findings
        findings={reporting.report.flaws}
        if_none="The page is always full, and no unsuitable neighbors meet."
      />
    </section>
  </div>
}

view Findings(findings: [Finding], if_none: Str) {
  if findings.is_empty() { <AllClear text={if_none}/> }
  for i, finding in findings key i {
    <button
      class="finding plain"
      aria-current={finding.span.has(playhead.minute)}
      on.click={playhead.go_to(finding.span.from)}
    >
      <b>{finding.span.text()}</b>
      " {describe(finding, desk.plan)}"
    </button>
  }
}

view UnseenStories() {
  if reporting.report.unseen.is_empty() { <AllClear text="Every story reaches the page."/> }
  for unseen in reporting.report.unseen key Int(unseen.story) {
    story = desk.plan.stories.get(unseen.story) else continue
    <button class="finding plain" on.click={controls.act(() => attend_to(unseen.story))}>
      <b>{story.headline}</b>
      " {reason(unseen.why, story, desk.date)}"
    </button>
  }
}

// Goes to the story's first booking, or to its form if it has none.
fn attend_to(story: StoryId) {
  for id, booking in desk.plan.bookings {
    if booking.story != story { continue }
    selection.go_to(id)
    playhead.go_to(booking.span.from)
    return
  }

  forms.edit_story(story)
}

view AllClear(text: Str) {
  <p class="all-clear"><Icon name={icons.check}/>{text}</p>
}

view StaleLimits(limits: Limits) {
  <div class="limits">
    <label>
      "Stale after one lead for"
      <select
        value={limits.lead_minutes}
        on.change={reporting.change_limits(it => it.lead_minutes = value)}
      >
        for minutes in lead_choices { <option value={minutes}>{length_text(minutes)}</option> }
      </select>
    </label>
    <label>
      "or no change for"
      <select
        value={limits.page_minutes}
        on.change={reporting.change_limits(it => it.page_minutes = value)}
      >
        for minutes in page_choices { <option value={minutes}>{length_text(minutes)}</option> }
      </select>
    </label>
  </div>
}

view CrowdLimit(limits: Limits) {
  <div class="limits">
    <label>
      "Crowded at"
      <select
        value={limits.topic_stories}
        on.change={reporting.change_limits(it => it.topic_stories = value)}
      >
        for count in 2..=5 { <option value={count}>"{count} stories"</option> }
      </select>
    </label>
  </div>
}
