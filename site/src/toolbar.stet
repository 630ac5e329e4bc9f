// The controls that work on the whole film.
import icons { Icon }
import widgets/shortcuts
import ./status { Status }

pub type Command = pause | play | undo | redo

// A film that can't be seen isn't to be changed.
pub fn is_enabled(command: Command, status: Status, is_shown: Bool) -> Bool {
  match command {
    :pause | :play => is_shown
    :undo => is_shown and status.can_undo
    :redo => is_shown and status.can_redo
  }
}

pub const keys: List<shortcuts.Command<Command>> = [
  shortcuts.Command { id: :undo, label: "Undo", keys: "mod+z" },
  shortcuts.Command { id: :redo, label: "Redo", keys: "mod+shift+z" },
]

table face_of(command: Command) -> (Str, icons.Drawing) {
  :pause => ("Pause", icons.pause)
  :play  => ("Play", icons.play)
  :undo  => ("Undo", icons.undo_2)
  :redo  => ("Redo", icons.redo_2)
}

view Face(command: Command) {
  (label, icon) = face_of(command)

  <Icon name={icon}/>
  {label}
}

pub view Toolbar(status: Status, is_shown: Bool, on.command: Command) {
  <div class="panel toolbar" role="group" aria-label="Film">
    for place, command in [if status.is_paused { Command.play } else { :pause }, :undo, :redo]
        key place {
      <button
        class="ghost"
        disabled={not is_enabled(command, status, is_shown)}
        on.click={on.command(command)}
      >
        <Face command={command}/>
      </button>
    }
  </div>
}
