import unicode
import ./land { Spot }

pub const minutes_to_build = 10
pub const longest_name = 24

// `facing` is the way that she faced as she built it. Only a cairn on a peak can have a name.
pub data Cairn { spot: Spot, facing: F64, name: Text? = none }

pub type Refusal = already_built | too_late

pub type Name = Text where 1 <= it.char_count() <= longest_name

pub fn tidy_name(typed: Str) -> Name? { Name.of(unicode.trim(typed)) }

expect tidy_name("  Sgùrr Mòr ") == "Sgùrr Mòr"
expect tidy_name(" \u{a0} ") is none
expect tidy_name("é".repeat(24)) is not none and tidy_name("e".repeat(25)) is none
