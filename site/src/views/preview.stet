// The front page, as a reader would find it at the playhead's minute.
import icons { Icon }
import ../desk
import ../playhead
import ../rules/booking { Position, position_count, position_name }
import ../rules/clock { time_text }
import ../rules/editions { standing }
import ../rules/front_page { FrontPage, Slot }
import ./clock_slider { ClockSlider }
import ./topics { Picture }

pub view Preview() {
  <section class="paper" aria-label="Preview">
    <header>
      <span>"Preview"</span>
      <h2>"The Meridian"</h2>
      <span class="time">{time_text(playhead.minute)}</span>
    </header>
    // On a narrow screen the timeline's clock is out of sight from here.
    <ClockSlider class="slider" aria-label="Preview time"/>
    <ol>
      for position in 0..position_count key place_key(playhead.page, position) {
        <li data-position={position}>
          if playhead.page.slots[position] is some(slot) {
            <Article slot={slot} position={position}/>
          } else {
            <p class="hole">"{position_name(position)} is empty"</p>
          }
        </li>
      }
    </ol>
  </section>
}

// A story keeps its element as it moves, so that it slides to its new place.
fn place_key(page: FrontPage, position: Position) -> Text {
  if page.story_at(position) is some(id) { "story {Int(id)}" } else { "hole {position}" }
}

view Article(slot: Slot, position: Position) {
  story = desk.plan.stories.get(slot.story) else return
  booked = position_name(slot.booking?.position else position)

  <article data-topic={story.topic}>
    <Picture class="picture" id={slot.story} topic={story.topic}/>
    <p class="kicker">
      <b>{story.topic.label}</b>
      <span class="standing">
        match standing(slot, position) {
          :as_booked => {}
          :pinned => { <Icon name={icons.pin}/> "Pinned" }
          :moved_up => { <Icon name={icons.arrow_up}/> "Moved up from {booked}" }
          :pushed => { <Icon name={icons.arrow_down}/> "Pushed from {booked}" }
          :filler => { <Icon name={icons.life_buoy}/> "From reserve" }
        }
      </span>
    </p>
    <h3>{story.headline}</h3>
  </article>
}
