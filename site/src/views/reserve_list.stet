// The stories that fill holes, in the order that they're tried.
import icons { Icon }
import extra/sortable { Sortable }
import widgets/menus
import ../controls
import ../desk
import ../forms
import ../rules/clock { length_text }
import ../rules/editions { minutes_seen }
import ../rules/story { Story, StoryId }

data Reserve { id: StoryId, story: Story }

pub view ReserveList() {
  live reserves = desk.plan.reserve.map(id => Reserve { id, story: desk.plan.story(id) })

  <div class="panel-top">
    <p>
      "Each hole, from the top of the page down, takes the first of these that's allowed there."
      if not desk.is_closed { " Drag them into order." }
    </p>
    if not desk.is_closed { <AddMenu/> }
  </div>
  if @reserves.is_empty() {
    <p class="empty">"There's nothing in reserve, so holes stay empty."</p>
  } else if desk.is_closed {
    <ul class="list" aria-label="Reserve list">
      for reserve in @reserves key Int(reserve.id) {
        <li><ReserveRow id={reserve.id} story={reserve.story}/></li>
      }
    </ul>
  } else {
    <Sortable
      items={@reserves}
      id={reserve => reserve.id}
      name={reserve => reserve.story.headline}
      label="Reserve list"
      on.move={controls.change_or_warn(plan => plan.move_in_reserve(value.id, value.before))}
    >
      view row(reserve) { <ReserveRow id={reserve.id} story={reserve.story}/> }
    </Sortable>
  }
}

view AddMenu() {
  <menus.Menu>
    view label() { <Icon name={icons.plus}/> "Add to reserve" }
    <menus.MenuItem on.click={forms.write_story(is_reserved: true)}>"A new story…"</menus.MenuItem>
    for id, story in desk.plan.stories key Int(id) {
      if desk.plan.reserve.has(id) { continue }
      <menus.MenuItem on.click={set_reserved(id, true)}>{story.headline}</menus.MenuItem>
    }
  </menus.Menu>
}

view ReserveRow(id: StoryId, story: Story) {
  live minutes = minutes_seen(desk.runs.filter(run => run.standing == :filler), id)
  live use = if @minutes == 0 {
    "never fills a hole"
  } else {
    "fills holes for {length_text(@minutes)}"
  }

  <div class="reserve" data-topic={story.topic}>
    <div>
      <strong>{story.headline}</strong>
      <small>"{story.topic.label} · may show {story.hours_text(desk.date)} · {@use}"</small>
    </div>
    <button
      class="ghost icon"
      aria-label="Take {story.headline} out of reserve"
      data-tip="Take out of reserve"
      disabled={desk.is_closed}
      on.click={set_reserved(id, false)}
    >
      <Icon name={icons.x}/>
    </button>
  </div>
}

fn set_reserved(id: StoryId, is_reserved: Bool) {
  controls.change_or_warn(plan => plan.set_reserved(id, is_reserved))
}
