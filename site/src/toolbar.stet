// The toolbar, at the top right of the page: the commands that work on the whole film.
import browser
import icons { Icon }
import widgets/floating
import widgets/menus
import widgets/shortcuts
import ./status { Status }

pub type Command = pause | play | undo | redo | save | new_film | picture

// A film that can't be seen isn't to be changed.
pub fn is_enabled(command: Command, status: Status, is_shown: Bool) -> Bool {
  match command {
    :save => true
    :pause | :play | :new_film | :picture => is_shown
    :undo => is_shown and status.can_undo
    :redo => is_shown and status.can_redo
  }
}

pub const keys: List<shortcuts.Command<Command>> = [
  shortcuts.Command { id: :undo, label: "Undo", keys: "mod+z" },
  shortcuts.Command { id: :redo, label: "Redo", keys: "mod+shift+z" },
]

table face_of(command: Command) -> (Str, icons.Drawing) {
  :pause    => ("Pause", icons.pause)
  :play     => ("Play", icons.play)
  :undo     => ("Undo", icons.undo_2)
  :redo     => ("Redo", icons.redo_2)
  :save     => ("Save", icons.download)
  :new_film => ("New film", icons.sparkles)
  :picture  => ("Picture", icons.camera)
}

view Face(command: Command) {
  (label, icon) = face_of(command)

  <Icon name={icon}/>
  {label}
}

pub view Toolbar(status: Status, is_shown: Bool, on.command: Command, on.open: File) {
  var chooser: HTMLInputElement? = none
  var files_chosen = 0

  <div class="panel toolbar" role="group" aria-label="Film">
    for place, command in [if status.is_paused { Command.play } else { :pause }, :undo, :redo]
        key place {
      <button
        class="ghost"
        disabled={not is_enabled(command, status, is_shown)}
        on.click={on.command(command)}
      >
        <Face command={command}/>
      </button>
    }
    <menus.Menu class="ghost" placement={floating.Placement { align: :end }}>
      view label() {
        <Icon name={icons.ellipsis}/>
        "More"
      }
      <menus.MenuItem on.click={on.command(:save)}><Face command={:save}/></menus.MenuItem>
      <menus.MenuItem
        disabled={not is_shown}
        on.click={if @chooser is some(chooser) { await chooser.click() }}
      >
        <Icon name={icons.folder_open}/>
        "Open"
      </menus.MenuItem>
      for command in [Command.picture, :new_film] {
        <menus.MenuItem
          disabled={not is_enabled(command, status, is_shown)}
          on.click={on.command(command)}
        >
          <Face command={command}/>
        </menus.MenuItem>
      }
    </menus.Menu>
    // This has to outlast the menu. A new key replaces it, so the same file can be chosen again.
    <input
      type="file"
      hidden
      aria-label="Open"
      disabled={not is_shown}
      key={@files_chosen}
      on.mount={@chooser = element}
      on.change={
        for file in event.files { on.open(file) }
        @files_chosen += 1
      }
    />
  </div>
}
