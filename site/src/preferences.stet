// How she likes the page. This is no part of her day, and the browser keeps it.
import storage
import ./rules/units { Units }

live saved_units = storage.slot("units", Units.feet, shows_notice: false)

pub live units = @saved_units.value

pub fn choose_units(chosen: Units) { @saved_units.set(chosen) }
