// How she likes the page. This is no part of her day, and outlasts it.
import ./rules/units { Units }

pub var units = Units.feet

pub fn choose_units(chosen: Units) { @units = chosen }
