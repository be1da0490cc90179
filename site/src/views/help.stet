// The rules in the editor's words, and the keys.
import widgets/dialog
import widgets/shortcuts
import ../commands
import ../forms
import ./dialog_header { DialogHeader }

pub view Help() {
  <dialog.Dialog aria-label="How it works" on.close={forms.close()}>
    <div class="stack">
      <DialogHeader title="How the page is put together"/>
      <ol>
        <li>
          <b>"Pins go first."</b>" A pinned story holds its position, and the others go round it."
        </li>
        <li>
          <b>"Bookings come next, from the top."</b>
          " When two want one position, the one that arrived last gets it, and pushes the other down."
        </li>
        <li>
          <b>"If no booked story leads, the highest moves up."</b>
          " The others are placed as if you'd booked it for the lead. A pinned story stays where it is."
        </li>
        <li><b>"The reserve list fills the holes,"</b>" in its own order."</li>
      </ol>
      <p>
        "If that leaves no story between two unsuitable neighbors, the one that was placed later has to try elsewhere, and may be left off. An empty position doesn't keep them apart."
      </p>
      <p>
        "No story shows before its embargo, after its expiry, or twice at once. There's always another story between unsuitable neighbors, unless you pin both."
      </p>
      <h3>"Keys"</h3>
      <p>"On a bar, the arrow keys move it, and Shift with Left or Right stretches it."</p>
      <shortcuts.Sheet commands={commands.listed}/>
    </div>
  </dialog.Dialog>
}
