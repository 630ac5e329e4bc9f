// A film, as a person knows it: what's undone, saved and kept.
import bytes { Bytes }
import ./cost { Heat }
import ./world { World, gentle_heat }

pub const hottest_setting = 160

// A heat that the slider can be set to.
pub type Setting = Heat where it <= hottest_setting

// This has all that decides what happens next.
pub data Film { world: World, heat: Setting = gentle_heat }
pub Film is Bytes { is_saved = true }
