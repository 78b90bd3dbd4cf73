test Units.height {
  Units.feet, 2686     => "2,686 ft"
  Units.metres, 0      => "0 m"
  Units.metres, 400    => "122 m"
  Units.metres, 625    => "191 m"
  Units.metres, 2716   => "828 m"
  Units.metres, 3300   => "1,006 m"
  Units.metres, 65_535 => "19,975 m"
}

// The last two are 3.2498 and 3.2501 km.
test Units.distance {
  Units.feet, 13_000.0   => "2.5"
  Units.metres, 0.0      => "0.0"
  Units.metres, 13_000.0 => "4.0"
  Units.metres, 10_662.0 => "3.2"
  Units.metres, 10_663.0 => "3.3"
}
