import page
import widgets/shortcuts { Command }
import ../state/planner
import ../state/playback
import ../state/selection
import ./timeline

pub type Action = play | step(Int) | zoom_in | zoom_out | delete | cancel | undo | redo

pub const all: List<Command<Action>> = [
  Command { id: :play, label: "Play or pause", keys: "space" },
  Command { id: :step(-1), label: "Back a second", keys: "," },
  Command { id: :step(1), label: "Forward a second", keys: "." },
  Command { id: :step(-60), label: "Back a minute", keys: "j" },
  Command { id: :step(60), label: "Forward a minute", keys: "l" },
  Command { id: :zoom_in, label: "Zoom in", keys: "plus" },
  Command { id: :zoom_out, label: "Zoom out", keys: "-" },
  Command { id: :delete, label: "Delete the clip", keys: "delete" },
  Command { id: :delete, label: "Delete the clip, on a Mac", keys: "backspace" },
  Command { id: :cancel, label: "Cancel a drag, or deselect", keys: "escape" },
  Command { id: :undo, label: "Undo", keys: "mod+z" },
  Command { id: :redo, label: "Redo", keys: "mod+shift+z" },
]

var listener = shortcuts.Listener()

pub fn press(event: KeyEvent) {
  // An open menu keeps its keys, as a dialog does.
  if page.rect("[role=menu]:focus-within") is not none { return }

  // Space belongs to a control that has the focus, unless that's a block that's already selected.
  control = page.rect(":is(button, [type=checkbox]):focus:not(.lane [aria-pressed=true])")
  if event.key == " " and control is not none { return }
  match @listener.press(event, all) else return {
    :play => playback.toggle()
    :step(seconds) => playback.seek(playback.second + seconds)
    :zoom_in => timeline.zoom_in()
    :zoom_out => timeline.zoom_out()
    :delete => selection.delete_clip()
    :cancel => if planner.grabbed is none { selection.clear() } else { planner.cancel_drag() }
    :undo => planner.undo()
    :redo => planner.redo()
  }
}
