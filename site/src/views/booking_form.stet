// The form that books a story, which may be one that's written there and then.
import widgets/dialog
import ../controls
import ../desk
import ../forms
import ../leaving { ask_before_leaving }
import ../rules/booking_draft { BookingDraft }
import ../rules/story { StoryId }
import ../selection
import ./position_options { PositionOptions }
import ./story_form { StoryFields }

pub view BookingForm(initial: BookingDraft) {
  var draft = initial
  var problem: Text? = none

  task guard_entries {
    run while @draft != initial

    await ask_before_leaving()
  }

  // The neighbors' field comes back empty after it has been hidden.
  fn choose(story: StoryId?) {
    @draft.existing = story
    @draft.new_story.search = ""
  }

  fn save() {
    entered = copy @draft
    @problem = controls.change(initial.new_story.night, plan => entered.save(edit plan))
    if @problem is none {
      selection.go_to_newest()
      forms.close()
    }
  }

  <dialog.AlertDialog aria-label="Book a story" on.close={forms.close()}>
    <form on.submit={save()}>
      <h2>"Book a story"</h2>
      <label>
        "Story"
        <select
          value={@draft.existing.map(id => Int(id))}
          on.change={choose(value.map(number => StoryId(number)))}
        >
          <option value="">"A new story"</option>
          for id, story in desk.plan.stories key Int(id) {
            <option value={Int(id)}>{story.headline}</option>
          }
        </select>
      </label>
      if @draft.existing is some(id) {
        if desk.plan.stories.get(id) is some(story) {
          <p class="muted">"It may be shown {story.hours_text(desk.date)}."</p>
        }
      } else {
        <StoryFields existing={none} draft={edit @draft.new_story}/>
      }
      <hr/>
      <PlaceFields draft={edit @draft}/>
      if @problem is some(message) { <p class="alert danger" role="alert">{message}</p> }
      <footer>
        <button type="button" on.click={forms.close()}>"Cancel"</button>
        <button class="primary">"Book it"</button>
      </footer>
    </form>
  </dialog.AlertDialog>
}

view PlaceFields(edit draft: BookingDraft) {
  <div class="three-fields">
    <label>
      "Position"
      <select value={edit @draft.position}>
        <PositionOptions/>
      </select>
    </label>
    <label>"From" <input autocomplete="off" value={edit @draft.from}/></label>
    <label>"Until" <input autocomplete="off" value={edit @draft.until}/></label>
  </div>
  <label>
    <input type="checkbox" checked={edit @draft.is_pinned}/>"Pin it, so that it's never pushed"
  </label>
}
