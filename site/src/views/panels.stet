// The tabs under the timeline.
import widgets/tabs
import ../commands
import ../controls
import ./report_view { ReportView }
import ./reserve_list { ReserveList }
import ./running_order { RunningOrder }
import ./story_table { StoryTable }

pub table Panel | label: Str {
  report        | "Report"
  stories       | "Stories"
  reserve       | "Reserve list"
  order         | "Running order"
}

var shown = Panel.report

// Where it scrolls to depends on the plan, since the schedule above grows by a lane at a time.
pub fn reveal_report() {
  @shown = :report
  controls.act(() => Window.scroll_to("panels"))
}

pub view Panels() {
  // Here, Delete would seem to be about a row, and the selected bar may be out of sight.
  <section
    id="panels"
    class="panels"
    on.keydown={if commands.is_for_a_bar(event) { event.stop_propagation() }}
  >
    <tabs.Tabs
      id="panel"
      aria-label="Details"
      items={Panel.all}
      selected={@shown}
      on.select={@shown = value}
    >
      view label(panel) { {panel.label} }
    </tabs.Tabs>
    <tabs.Panel id="panel" class="panel">
      match @shown {
        :report => <ReportView/>
        :stories => <StoryTable/>
        :reserve => <ReserveList/>
        :order => <RunningOrder/>
      }
    </tabs.Panel>
  </section>
}
