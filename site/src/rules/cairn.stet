import unicode
import ./compass { direction, nearest_spot, point_of }
import ./land { Spot }

pub const minutes_to_build = 10
pub const longest_name = 24

// `facing` is the way that she faced as she built it. Only a cairn on a peak can have a name.
pub data Cairn { spot: Spot, facing: F64, name: Text? = none }

// The stones are a few paces from where she stood, or she'd be inside them.
pub fn Cairn.stones(self) -> Spot {
  nearest_spot(point_of(@spot) + direction(@facing + 25.0) * 22.0)
}

pub type Refusal = already_built | too_late

pub type Name = Text where 1 <= it.char_count() <= longest_name

pub fn tidy_name(typed: Str) -> Name? { Name.of(unicode.trim(typed)) }

expect tidy_name("  Sgùrr Mòr ") == "Sgùrr Mòr"
expect tidy_name(" \u{a0} ") is none
expect tidy_name("é".repeat(24)) is not none and tidy_name("e".repeat(25)) is none
