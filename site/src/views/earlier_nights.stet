// The nights that have been closed, to choose one and look at it.
import widgets/dialog
import ../desk
import ../forms
import ../rules/calendar { night_name }
import ../rules/nights { Night, nights_kept }
import ./dialog_header { DialogHeader }

pub view EarlierNights() {
  <dialog.Dialog aria-label="Earlier nights" on.close={forms.close()}>
    <div class="stack">
      <DialogHeader title="Earlier nights"/>
      <p class="muted">
        "A night is closed when you start the next. The last {nights_kept} are kept."
      </p>
      if desk.earlier_nights.is_empty() {
        <p class="empty">"There are no earlier nights yet."</p>
      } else {
        <ul class="earlier-nights">
          for i, night in desk.earlier_nights key i {
            <li><button class="ghost" on.click={show(night)}>{night_name(night.date)}</button></li>
          }
        </ul>
      }
    </div>
  </dialog.Dialog>
}

fn show(night: Frozen<Night>) {
  desk.look_up(night)
  forms.close()
}
