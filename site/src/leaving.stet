import browser

// Has the browser ask before the page is left, for as long as the task that awaits this runs.
// router.ask_before_leaving would also take over the scroll after a reload, and move the page under
// a click.
pub fn ask_before_leaving() {
  window.on_beforeunload(event => event.prevent_default())
  await sleep(forever)
}
