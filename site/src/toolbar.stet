// The controls that work on the whole film.
import icons { Icon }
import ./status { Status }

pub type Command = pause | play

// A film that can't be seen isn't to be changed.
pub view Toolbar(is_shown: Bool, status: Status, on.command: Command) {
  <div class="panel toolbar" role="group" aria-label="Film">
    <button
      class="ghost"
      disabled={not is_shown}
      on.click={on.command(if status.is_paused { :play } else { :pause })}
    >
      <Icon name={if status.is_paused { icons.play } else { icons.pause }}/>
      if status.is_paused { "Play" } else { "Pause" }
    </button>
  </div>
}
