// Holds the page still under a press. It mustn't get shorter meanwhile, since at its foot the
// browser would then scroll it, and something else would come under the pointer.
import page

// The page is kept at least this tall, in pixels, during a drag or until a click.
pub var height = 0.0

pub fn measure() {
  @height = (page.rect("#app") else panic("it's always drawn")).height
}

// A finger's click comes some time after it has lifted, and goes to whatever is under it by then.
pub action until_click() {
  restart if running

  measure()
  await Window.wait_for(["pointerup", "pointercancel"])

  // Some presses end with no click.
  await race(() => await Window.wait_for(["click"]), () => await sleep(500ms))
}
