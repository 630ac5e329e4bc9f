// What the dock and the toolbar show of the studio.
import ./film { Setting }
import ./studio { Studio }
import ./world { opening_heat }

pub data Status {
  heat: Setting = opening_heat,
  is_paused: Bool = false,
  can_undo: Bool = false,
  can_redo: Bool = false,
}

pub fn Status.of(studio: Studio) -> Status {
  Status {
    heat: studio.film.heat,
    is_paused: studio.is_paused,
    can_undo: not studio.history.done.is_empty(),
    can_redo: not studio.history.undone.is_empty(),
  }
}
