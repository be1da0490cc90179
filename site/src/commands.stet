// The keyboard's shortcuts.
import widgets/shortcuts { Command }
import ./controls
import ./forms
import ./playhead
import ./selection
import ./views/gesture

pub type Action =
  | play
  | previous
  | next
  | book
  | pin
  | edit_story
  | unbook
  | undo
  | redo
  | escape
  | help

// These are the ones that the help lists.
pub const listed: List<Command<Action>> = [
  Command { id: :play, label: "Play or pause", keys: "k" },
  Command { id: :previous, label: "Previous change", keys: "j" },
  Command { id: :next, label: "Next change", keys: "l" },
  Command { id: :book, label: "Book a story", keys: "n" },
  Command { id: :pin, label: "Pin or unpin the selected bar", keys: "p" },
  Command { id: :edit_story, label: "Edit its story", keys: "e" },
  Command { id: :unbook, label: "Unbook it", keys: "delete" },
  Command { id: :escape, label: "Cancel a drag, or deselect", keys: "escape" },
  Command { id: :undo, label: "Undo", keys: "mod+z" },
  Command { id: :redo, label: "Redo", keys: "mod+shift+z" },
  Command { id: :help, label: "How it works", keys: "?" },
]

// The key that a Mac calls Delete is Backspace.
const mac_delete = Command<Action> { id: :unbook, label: "Unbook it", keys: "backspace" }

const heard = listed + [mac_delete]

var listener = shortcuts.Listener()

// Whether this is one of the keys that act on the selected bar.
pub fn is_for_a_bar(key: KeyEvent) -> Bool {
  pressed = shortcuts.keys_of(key)
  heard.any(it => it.keys == pressed and it.id is :pin | :edit_story | :unbook)
}

pub fn press(key: KeyEvent) {
  chosen = @listener.press(key, heard) else return

  // The plan mustn't change under a bar that's being held.
  if gesture.is_dragging {
    if chosen == :escape { gesture.cancel() }
    return
  }

  match chosen {
    :play => playhead.play_or_pause()
    :previous => playhead.go_to_previous_change()
    :next => playhead.go_to_next_change()
    :book => forms.book_at_playhead()
    :pin => selection.toggle_pin()
    :edit_story => if selection.booking is some(booking) { forms.edit_story(booking.story) }
    :unbook => selection.unbook()
    :undo => controls.undo()
    :redo => controls.redo()
    :escape => selection.select(none)
    :help => forms.show_help()
  }
}
