import icons { Icon }
import widgets/toasts
import widgets/tooltips
import ./commands
import ./desk
import ./forms
import ./steady
import ./views/booking_form { BookingForm }
import ./views/earlier_nights { EarlierNights }
import ./views/gesture
import ./views/help { Help }
import ./views/next_night_form { NextNightForm }
import ./views/night_notice { NightNotice }
import ./views/panels { Panels }
import ./views/running_order { LatestChange }
import ./views/story_form { StoryForm }
import ./views/preview { Preview }
import ./views/timeline { Timeline }
import ./views/toolbar { Toolbar }

view Page() {
  live is_steady = gesture.is_pressed or steady.until_click.running

  <div
    id="app"
    class="app"
    class.steady={@is_steady}
    style.min-height="{if @is_steady { steady.height } else { 0.0 }}px"
    on.keydown={commands.press(event)}
  >
    <header class="top-bar">
      <h1><Icon name={icons.moon_star}/>"Front Page Overnight"</h1>
      <p>"Schedule the front page until morning, and see what readers will get."</p>
      <Toolbar/>
    </header>
    if desk.is_save_unreadable {
      <p class="alert warning" role="alert">
        "Your saved plan couldn't be read, so this is the sample night."
      </p>
    }
    <NightNotice/>
    <main>
      <div class="night"><Timeline/></div>
      <aside><Preview/><LatestChange/></aside>
      <Panels/>
    </main>
    match forms.open {
      some(:story(existing, draft)) => <StoryForm existing={existing} initial={draft}/>
      some(:booking(draft)) => <BookingForm initial={draft}/>
      some(:next_night(closing, offered)) => <NextNightForm closing={closing} offered={offered}/>
      some(:earlier_nights) => <EarlierNights/>
      some(:help) => <Help/>
      none => {}
    }
    <toasts.ToastList/>
    <tooltips.Tooltips/>
  </div>
}
