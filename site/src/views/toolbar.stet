// The buttons that act on the whole plan.
import icons { Icon }
import ../controls
import ../desk
import ../forms
import ./plan_menu { PlanMenu }

pub view Toolbar() {
  <div class="toolbar">
    <button
      class="ghost icon"
      aria-label="Undo"
      data-tip="Undo"
      disabled={not desk.can_undo}
      on.click={controls.undo()}
    >
      <Icon name={icons.undo_2}/>
    </button>
    <button
      class="ghost icon"
      aria-label="Redo"
      data-tip="Redo"
      disabled={not desk.can_redo}
      on.click={controls.redo()}
    >
      <Icon name={icons.redo_2}/>
    </button>
    <button
      class="ghost icon"
      aria-label="How it works"
      data-tip="How it works"
      on.click={forms.show_help()}
    >
      <Icon name={icons.circle_question_mark}/>
    </button>
    <PlanMenu/>
    <button class="primary" disabled={desk.is_closed} on.click={forms.book_at_playhead()}>
      <Icon name={icons.plus}/>"Book a story"
    </button>
  </div>
}
