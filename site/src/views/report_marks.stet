// The report at a glance, on the timeline.
import icons { Icon }
import ../desk
import ../playhead
import ../reporting
import ../rules/clock { length_text }
import ../rules/report { Finding }
import ./axis { percent }
import ./panels
import ./report_wording { describe }

pub view ReportSummary() {
  live found = reporting.report

  <button class="summary ghost" data-tip="Read the report" on.click={panels.reveal_report()}>
    if @found.count() == 0 {
      <span class="clear"><Icon name={icons.check}/>"Nothing to report"</span>
    }
    <Tally kind="stale" count={@found.stale.size} one="stale stretch" many="stale stretches"/>
    <Tally
      kind="crowded"
      count={@found.crowded.size}
      one="crowded stretch"
      many="crowded stretches"
    />
    <Tally kind="unseen" count={@found.unseen.size} one="never seen" many="never seen"/>
    <Tally kind="flaws" count={@found.flaws.size} one="hole or clash" many="holes or clashes"/>
  </button>
}

view Tally(kind: Literal, count: Int, one: Str, many: Str) {
  if count > 0 {
    <span class="tally {kind}">{count.with_noun(one, many)}</span>
  }
}

// The rows are always drawn, so that the schedule below doesn't jump in the middle of a drag.
pub view ReportMarks() {
  <Marks
    kind="stale"
    name="Same lead"
    findings={reporting.report.stale.filter(it => it.value != :stale_page)}
  />
  <Marks
    kind="stale"
    name="No change"
    findings={reporting.report.stale.filter(it => it.value == :stale_page)}
  />
  <Marks kind="crowded" name="Crowded" findings={reporting.report.crowded}/>
}

view Marks(kind: Literal, name: Str, findings: [Finding]) {
  <div class="marks hour-lines {kind}">
    <span class="row-name">{name}</span>
    for i, finding in findings key i {
      description = "{finding.span.text()}: {describe(finding, desk.plan)}"
      <button
        class="mark plain"
        aria-label={description}
        data-tip={description}
        style.left="{percent(finding.span.from)}%"
        style.width="{percent(finding.span.length())}%"
        on.click={playhead.go_to(finding.span.from)}
      >
        {caption(finding)}
      </button>
    }
  </div>
}

fn caption(finding: Finding) -> Text {
  if finding.value is :crowded(topic, _) { topic.label } else { length_text(finding.span.length()) }
}
