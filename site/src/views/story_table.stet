// Every story, with how much of the night it gets.
import fields
import icons { Icon }
import extra/data_table
import ../desk
import ../forms
import ../rules/calendar { Time, calendar_length, dated_text }
import ../rules/clock { length_text }
import ../rules/editions { minutes_seen }
import ../rules/story { StoryId, Topic }

data Row { id: Int, headline: Text, topic: Topic, embargo: Int, expiry: Time, seen: Int, led: Int }

Row is fields.Fields

// This sorts before any embargo.
const no_embargo = -calendar_length

const columns = [
  data_table.column("headline", "Story"),
  data_table.column("topic", "Topic", width: 110),
  data_table.column("embargo", "Embargo", width: 110, numeric: true, searchable: false),
  data_table.column("expiry", "Expiry", width: 110, numeric: true, searchable: false),
  data_table.column("seen", "On the page", width: 125, numeric: true, searchable: false),
  data_table.column("led", "As the lead", width: 120, numeric: true, searchable: false),
]

pub view StoryTable() {
  live lead_runs = desk.runs.filter(run => run.position == 0)
  live rows = desk.plan.stories.map((id, story) => Row {
    id: Int(id),
    headline: story.headline,
    topic: story.topic,
    embargo: story.embargo else no_embargo,
    expiry: story.expiry,
    seen: minutes_seen(desk.runs, id),
    led: minutes_seen(@lead_runs, id),
  })

  live table = data_table.table(@rows, row => "{row.id}", columns, is_paged: false)

  <div class="panel-top">
    <data_table.Search table={@table} label="Search the stories"/>
    <button disabled={desk.is_closed} on.click={forms.write_story()}>
      <Icon name={icons.plus}/>"New story"
    </button>
  </div>
  <data_table.Table
    table={@table}
    label="Stories"
    empty="There are no stories here."
    class="in-pane"
  >
    view cell(row, field) { <Cell row={row} field={field}/> }
  </data_table.Table>
}

view Cell(row: Row, field: Str) {
  match field {
    "headline" => <Headline id={StoryId(row.id)} headline={row.headline}/>
    "topic" => <span class="topic" data-topic={row.topic}>{row.topic.label}</span>
    "embargo" => if row.embargo == no_embargo { "–" } else { <When time={row.embargo}/> }
    "expiry" => <When time={row.expiry}/>
    "seen" => if row.seen == 0 {
      <span class="badge danger">"Never"</span>
    } else {
      {length_text(row.seen)}
    }
    else => if row.led == 0 { "–" } else { {length_text(row.led)} }
  }
}

view When(time: Time) {
  <span class="when">{dated_text(time, desk.date)}</span>
}

view Headline(id: StoryId, headline: Str) {
  if desk.is_closed {
    <span class="headline">{headline}</span>
  } else {
    <button class="plain headline" aria-label="Edit {headline}" on.click={forms.edit_story(id)}>
      {headline}
    </button>
  }
  if desk.plan.reserve.has(id) { <small>"In reserve"</small> }
  for other in desk.plan.unsuitable_neighbors(id) key Int(other) {
    <small>"Kept apart from “{desk.plan.story(other).headline}”"</small>
  }
}
