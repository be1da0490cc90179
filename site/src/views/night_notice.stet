// Says so when the night that's shown isn't tonight's any more.
import ../desk
import ../forms
import ../tonight

pub view NightNotice() {
  if desk.date < tonight.date {
    <div class="night-notice alert warning" role="status">
      <p>"This night is over."</p>
      <button on.click={forms.start_next_night()}>"Start the next night"</button>
    </div>
  }
}
