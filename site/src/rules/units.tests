test Units.height {
  Units.feet, 2686     => "2,686 ft"
  Units.metres, 0      => "0 m"
  Units.metres, 400    => "122 m"
  Units.metres, 625    => "191 m"
  Units.metres, 2716   => "828 m"
  Units.metres, 3300   => "1,006 m"
  Units.metres, 65_535 => "19,975 m"
}

// The last two are 3.2498 and 3.2501 km.
test Units.distance {
  Units.feet, 13_000.0   => "2.5"
  Units.metres, 0.0      => "0.0"
  Units.metres, 13_000.0 => "4.0"
  Units.metres, 10_662.0 => "3.2"
  Units.metres, 10_663.0 => "3.3"
}

test Units.shortfall {
  Units.feet, 2716, 2717   => "1 ft"
  Units.metres, 2589, 2716 => "39 m"
  Units.metres, 2714, 2716 => "1 m"
  Units.metres, 2715, 2717 => "0.6 m"
  Units.metres, 2714, 2715 => "0.3 m"
}

pub fn number_in(figure: Str) -> F64 {
  figure.cut(' ').0.replace(",", "").to_float() else panic("that isn't a height")
}

test "lower ground always reads lower than the summit, and by more than nothing" {
  for units in Units.all {
    for summit in 301..4000 {
      for feet in summit - 5..summit {
        expect number_in(units.height_among(feet, [summit]))
          < number_in(units.height_among(summit, [feet]))
        expect number_in(units.shortfall(feet, summit)) > 0.0
      }
    }
  }
}
