// Ways to go to another night. Each that replaces the current one is a step that Undo takes back.
import browser
import icons { Icon }
import json
import uploads
import widgets/menus
import widgets/toasts
import ../controls
import ../desk
import ../forms
import ../rules/nights { Night, read_night }
import ../rules/plan { Plan }
import ../rules/sample { sample_plan }
import ../selection
import ../tonight

// This is several hundred stories. Far more would be saved, and then stall the page at every visit.
const max_file_size = 200_000

pub view PlanMenu() {
  <menus.Popover class="ghost" popup_label="Plan" popup_class="plan-menu">
    view label() {
      <Icon name={icons.folder_open}/> "Plan"
    }
    <div class="choices">
      <button class="ghost" disabled={desk.is_closed} on.click={start_next_night()}>
        <Icon name={icons.calendar_plus}/>"Start the next night"
      </button>
      <button class="ghost" on.click={show_earlier_nights()}>
        <Icon name={icons.archive}/>"Earlier nights"
      </button>
      <button
        class="ghost"
        disabled={desk.is_closed}
        on.click={switch_to(tonights(Plan()), "Started an empty night.")}
      >
        <Icon name={icons.file}/>"Start an empty night"
      </button>
      <button
        class="ghost"
        disabled={desk.is_closed}
        on.click={switch_to(tonights(sample_plan()), "Loaded the sample.")}
      >
        <Icon name={icons.newspaper}/>"Load the sample night"
      </button>
      <button class="ghost" on.click={save_file()}>
        <Icon name={icons.download}/>"Save to a file"
      </button>
      <uploads.FileButton
        class="ghost"
        disabled={desk.is_closed}
        accept=".json"
        multiple={false}
        on.files={for file in value { open_file(file) }}
      >
        <Icon name={icons.upload}/>"Open a file"
      </uploads.FileButton>
    </div>
  </menus.Popover>
}

fn start_next_night() {
  menus.close_popover()
  forms.start_next_night()
}

fn show_earlier_nights() {
  menus.close_popover()
  forms.show_earlier_nights()
}

fn tonights(plan: Plan) -> Night { Night { date: tonight.by_the_clock(), plan } }

fn switch_to(next: Night, notice: Str) {
  menus.close_popover()
  selection.select(none)
  match controls.switch_to(next) {
    some(problem) => toasts.show(problem, kind: :warning)
    none => toasts.show("{notice} Undo brings back the plan you had.")
  }
}

fn save_file() {
  menus.close_popover()
  text = controls.download("front-page-plan.json", () => json.encode(desk.night)) else return
  if text.size > max_file_size {
    toasts.show(
      "That file is too large for this page to open again. Delete some stories, and save another.",
      kind: :error,
    )
  }
}

action open_file(file: File) {
  queue if running

  name = Files.name(file)
  if Files.size(file) > max_file_size {
    toasts.show("{name} is too large to be one night's plan.", kind: :error)
  } else if await Files.read_text(file) is some(text)
      and read_night(text, tonight.by_the_clock()) is some(opened)
      and opened.plan.has_ids_to_spare() {
    switch_to(opened, "Opened {name}.")
  } else {
    toasts.show("{name} isn't a plan that this page can read.", kind: :error)
  }
}
