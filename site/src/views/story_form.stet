// The form that writes a new story, or edits one.
import text_search
import widgets/combobox
import widgets/dialog
import widgets/toasts
import ../controls
import ../desk
import ../forms
import ../leaving { ask_before_leaving }
import ../rules/calendar { date_text }
import ../rules/story { StoryId, Topic }
import ../rules/story_draft { StoryDraft, delete_story }

// A click outside doesn't close an AlertDialog, so it can't throw away a half-filled form.
pub view StoryForm(existing: StoryId?, initial: StoryDraft) {
  var draft = initial
  var problem: Text? = none
  live title = if existing is none { "New story" } else { "Edit story" }

  task guard_entries {
    run while @draft != initial

    await ask_before_leaving()
  }

  fn save() {
    entered = copy @draft
    @problem = match existing {
      some(id) => controls.change(initial.night, plan => entered.save_over(id, initial, edit plan))
      none => controls.change(initial.night, plan => entered.save(none, edit plan))
    }

    if @problem is none { forms.close() }
  }

  fn delete(id: StoryId) {
    @problem = controls.change(initial.night, plan => delete_story(id, initial, edit plan))
    if @problem is not none { return }
    toasts.show("Deleted “{initial.headline}”. Undo brings it back.")
    forms.close()
  }

  <dialog.AlertDialog aria-label={@title} on.close={forms.close()}>
    <form on.submit={save()}>
      <h2>{@title}</h2>
      <StoryFields existing={existing} draft={edit @draft}/>
      if @problem is some(message) { <p class="alert danger" role="alert">{message}</p> }
      <footer>
        if existing is some(id) {
          <button type="button" class="ghost danger delete" on.click={delete(id)}>
            "Delete story"
          </button>
        }
        <button type="button" on.click={forms.close()}>"Cancel"</button>
        <button class="primary">"Save"</button>
      </footer>
    </form>
  </dialog.AlertDialog>
}

pub view StoryFields(existing: StoryId?, edit draft: StoryDraft) {
  <label>"Headline" <input autofocus autocomplete="off" value={edit @draft.headline}/></label>
  <label>
    "Topic"
    <select value={edit @draft.topic}>
      for topic in Topic.all { <option value={topic.name}>{topic.label}</option> }
    </select>
  </label>
  <div class="times">
    <label>
      "Embargo" <input placeholder="None" autocomplete="off" value={edit @draft.embargo.time}/>
    </label>
    <label>"Embargo date" <input type="date" value={edit @draft.embargo.date}/></label>
    <label>"Expiry" <input autocomplete="off" value={edit @draft.expiry.time}/></label>
    <label>"Expiry date" <input type="date" value={edit @draft.expiry.date}/></label>
    <small class="muted">
      "A time with no date is in the night of {date_text(@draft.night)}, from 20:00 to 08:00."
    </small>
  </div>
  <NeighborPicker existing={existing} chosen={edit @draft.unsuitable} search={edit @draft.search}/>
  <label>
    <input type="checkbox" checked={edit @draft.is_reserved}/>
    "Keep in reserve, to fill holes"
  </label>
}

view NeighborPicker(existing: StoryId?, edit chosen: List<StoryId>, edit search: Text) {
  live offered = desk.plan.stories.keys().filter(id => {
    id != existing and text_search.contains(desk.plan.story(id).headline, @search)
  })

  <div class="neighbors">
    <label for="neighbors">"Unsuitable neighbors"</label>
    <combobox.MultiSelect
      id="neighbors"
      placeholder="Find a story"
      no_options="No other story matches."
      chosen={options_for(@chosen)}
      options={options_for(@offered)}
      on.search={@search = value}
      on.change={
        @chosen = value.filter_map(option => option.value.to_int()).map(number => StoryId(number))
      }
    />
    <small class="muted">
      "There will always be another story between them and this one, unless you pin both."
    </small>
  </div>
}

fn options_for(ids: [StoryId]) -> List<combobox.Option> {
  ids.filter_map(id => {
    story = try desk.plan.stories.get(id)
    combobox.Option { value: "{Int(id)}", label: story.headline }
  })
}
