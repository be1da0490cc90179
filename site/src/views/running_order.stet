// The night's changes in words: the latest beside the preview, and all of them in a panel.
import icons { Icon }
import ../controls
import ../desk
import ../playhead
import ../rules/absence { Absence, absentees }
import ../rules/calendar { dated_text, night_name }
import ../rules/changes { Update, running_order }
import ../rules/clock { time_text }
import ../rules/story { Story }
import ../typing

live updates = running_order(desk.plan, desk.editions)
live latest = @updates.last_where(update => update.minute <= playhead.minute)

pub view LatestChange() {
  live waiting = absentees(playhead.page, desk.plan, playhead.minute)

  <section class="latest" aria-label="Why the page looks like this">
    if @latest is some(update) {
      <h2>"What happened at {time_text(update.minute)}"</h2>
      <Changes update={update}/>
    }
    if not @waiting.is_empty() {
      <h2>"Booked, but not showing"</h2>
      <ul class="waiting">
        for id, absence in @waiting key Int(id) {
          story = desk.plan.stories.get(id) else continue
          <li data-topic={story.topic}><b>{story.headline}</b>" {excuse(absence, story)}"</li>
        }
      </ul>
    }
  </section>
}

fn excuse(absence: Absence, story: Story) -> Text {
  match absence {
    :embargoed => "is embargoed until {dated_text(story.start(), desk.date)}"
    :expired => "expired at {dated_text(story.expiry, desk.date)}"
    :no_room => "has no room"
    :kept_apart => "would be next to an unsuitable neighbor"
  }
}

pub view RunningOrder() {
  <div class="panel-top">
    <p>"Every change that readers will see, to hand to whoever is on overnight."</p>
    // Times that are waiting may be what puts a story on the page.
    <button
      disabled={@updates.is_empty() and not typing.is_waiting}
      on.click={controls.download("running-order.txt", () => as_text())}
    >
      <Icon name={icons.download}/>"Download as text"
    </button>
  </div>
  if @updates.is_empty() { <p class="empty">"Nothing reaches the page yet."</p> }
  for update in @updates {
    <div class="update" class.current={@latest?.minute == update.minute}>
      <button
        class="link"
        aria-label="Preview {time_text(update.minute)}"
        on.click={playhead.go_to(update.minute)}
      >
        {time_text(update.minute)}
      </button>
      <Changes update={update}/>
    </div>
  }
}

view Changes(update: Update) {
  <ul class="changes">
    for change in update.changes key Int(change.story) {
      story = desk.plan.stories.get(change.story) else continue
      <li data-topic={story.topic}><b>{story.headline}</b>" {change.event.text()}"</li>
    }
  </ul>
}

fn as_text() -> Text? {
  if @updates.is_empty() { return none }
  var text = "{night_name(desk.date)}\n"
  for update in @updates {
    text.add("{time_text(update.minute)}\n")
    for change in update.changes {
      text.add("  “{desk.plan.story(change.story).headline}” {change.event.text()}.\n")
    }
  }

  text
}
