// The form that closes the current night, and starts a later one.
import time { Date }
import widgets/dialog
import widgets/toasts
import ../controls
import ../desk
import ../forms
import ../rules/calendar { date_text }
import ../rules/next_night { next_night }
import ../rules/nights { Night }

const no_date = "Choose a date for the next night."

pub view NextNightForm(closing: Date, offered: Date?) {
  var date = offered
  var problem: Text? = none

  fn start() {
    chosen = @date else {
      @problem = no_date
      return
    }

    @problem = controls.start_next_night(closing, chosen)
    if @problem is not none { return }
    toasts.show("Started the night of {date_text(chosen)}. Undo brings back the one you had.")
    forms.close()
  }

  <dialog.AlertDialog aria-label="The next night" on.close={forms.close()}>
    <form on.submit={start()}>
      <h2>"Start the next night"</h2>
      <label>
        "Date" <input type="date" autofocus value={edit @date} on.input={@problem = none}/>
      </label>
      <p class="muted">
        "No booking or pin carries over. The current night is closed, and kept under Earlier nights."
      </p>
      if @problem != outcome(desk.night, @date) {
        <p class="outcome" role="status">{outcome(desk.night, @date)}</p>
      }
      if @problem is some(message) { <p class="alert danger" role="alert">{message}</p> }
      <footer>
        <button type="button" on.click={forms.close()}>"Cancel"</button>
        <button class="primary">"Start the night"</button>
      </footer>
    </form>
  </dialog.AlertDialog>
}

fn outcome(night: Night, chosen: Date?) -> Text {
  next = next_night(night, chosen else return no_date) catch mistake { return mistake.message }
  carried = next.plan.stories.size
  expired = night.plan.stories.size - carried
  "{carried.with_noun("story carries", "stories carry")} over, and {expired.with_noun("has", "have")} expired."
}
