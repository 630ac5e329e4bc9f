// A film, as a person knows it: what's undone, saved and kept.
import bytes { Bytes }
import ./cost { Heat }
import ./world { World, opening_heat }

pub const hottest_setting = 160

// A heat that the slider can be set to.
pub type Setting = Heat where it <= hottest_setting

// This has all that decides what happens next.
pub data Film { world: World, heat: Setting = opening_heat }

// The bytes have the names of all the fields inside a Film. So a field that has been renamed is
// still saved under its first name, by an `as` on its own type's line for Bytes.
pub Film is Bytes { is_saved = true }
