// Says so when the night that's shown is closed, or over.
import ../desk
import ../forms
import ../tonight

pub view NightNotice() {
  if desk.is_closed {
    <div class="night-notice closed alert primary" role="status">
      <p><b>"This night is closed."</b>" You can look it over, but not change it."</p>
      <button class="primary" on.click={desk.look_up(none)}>"Back to the current night"</button>
    </div>
  } else if desk.date < tonight.date {
    <div class="night-notice alert warning" role="status">
      <p>"This night is over."</p>
      <button on.click={forms.start_next_night()}>"Start the next night"</button>
    </div>
  }
}
