// Makes an island from a number. The same number always makes the same island.
import random
import vectors { vec2 }
import extra/perlin { Noise }
import ../rules/compass { Point, bearing_to, direction, nearest_spot, point_of }
import ../rules/land { Land, Spot, island_side, spacing }
import ../rules/range { Range }
import ./erosion { erode, soften }
import ./ridges { Crest, Skeleton, skeleton }

const radius = F64(island_side * spacing / 2)
const middle = vec2(radius, radius)

// A mountain's flanks level out toward this depth under the sea.
const sea_bed = 1500.0

pub type Seed = Int where 1 <= it <= 999_999

pub data Island { range: Range, start: Spot, bearing: F64 }

// An island that hasn't been surveyed yet.
pub data Plan { land: Land, start: Spot, bearing: F64 }

pub fn generate(seed: Seed) -> Island { Island.of(raise_land(seed)) }

pub fn Island.of(plan: Plan) -> Island {
  range = Range.survey(plan.land) else panic("every skeleton has peaks")
  Island { range, start: plan.start, bearing: plan.bearing }
}

export fn raise_land(seed: Seed) -> Plan {
  var rng = random.new(seed)
  bones = skeleton(edit rng)
  var heights = List.filled_by(island_side * island_side, post => {
    place = vec2(F64(post % island_side), F64(post / island_side)) * F64(spacing) - middle
    raw_height(bones.crests, place, u64(seed) * 8)
  })

  erode(edit heights, island_side, 50_000, edit rng)
  soften(edit heights, island_side, 0.3)
  land = Land {
    side: island_side,
    heights: heights.map(height => u16(height.to_int_clamped(0, 9999))),
  }

  start = landing(land, bones.foot + middle, bones.first_peak + middle)
  Plan {
    land,
    start,
    bearing: bearing_to(point_of(start), nearest_spot(bones.first_peak + middle)),
  }
}

fn raw_height(crests: [Crest], place: Point, seed: u64) -> F64 {
  bent = place + vec2(noise(place, seed, 2600.0, 3), noise(place, seed + 1, 2600.0, 3)) * 330.0
  var height = -sea_bed, from_crest = F64.infinity()
  for crest in crests {
    knot = crest.nearest_to(bent)
    distance = ((knot.at - bent).length_squared() + 2500.0).sqrt() - 50.0
    height =
      max(height, (knot.height + sea_bed) / (1.0 + distance / 4300.0) - sea_bed - distance * 0.06)
    from_crest = min(from_crest, distance)
  }

  // The flanks have ribs, which fade out near a crest so that it keeps its shape.
  ribs = (0.3 - noise(bent, seed + 2, 2300.0, 3).abs()) * min(from_crest * 0.45, 330.0)
  crags = (0.3 - noise(place, seed + 3, 1100.0, 1).abs()) * min(30.0 + from_crest * 0.2, 90.0)
    + (0.3 - noise(place, seed + 4, 450.0, 2).abs()) * 45.0
  ruggedness = (0.3 + height / 2000.0).clamp(0.3, 1.0)

  // The rim of the grid has to be under water.
  offshore = max(place.length() / radius - 0.82, 0.0) / 0.18
  height + ribs + crags * ruggedness - offshore * offshore * 1500.0
}

fn noise(place: Point, seed: u64, feet: F64, octaves: perlin.Octaves) -> F64 {
  Noise { grid_spacing: feet, seed, octaves }.sample(place.x, place.y)
}

// Of the low ground near the foot of the first spur, the spot with the grandest view toward its
// peak. The way there has to be dry, or she might be landed on an islet.
fn landing(land: Land, foot: Point, peak: Point) -> Spot {
  var spots = List<Spot>()
  for y in -2425..2500 by 200 {
    for x in -2425..2500 by 200 { spots.push(nearest_spot(foot + vec2(F64(x), F64(y)))) }
  }

  best = spots.max_by(spot => {
    (is_dry_walk(land, spot, peak), 60 <= land.height(spot) <= 500, grandeur(land, spot, peak))
  })

  best else panic("there are spots to choose from")
}

fn is_dry_walk(land: Land, from: Spot, goal: Point) -> Bool {
  for step in 0..200 {
    if land.height(nearest_spot(point_of(from).mix(goal, F64(step) / 200.0))) < 20 { return false }
  }

  true
}

// The total height of the skyline across a view, which is low if a bank blocks the mountains.
fn grandeur(land: Land, from: Spot, goal: Point) -> Int {
  bearing = bearing_to(point_of(from), nearest_spot(goal))
  [-20.0, -10.0, 0.0, 10.0, 20.0, 30.0].sum(turn => skyline_height(land, from, bearing + turn))
}

fn skyline_height(land: Land, from: Spot, bearing: F64) -> Int {
  (ahead, here) = (direction(bearing), land.height(from))
  var skyline = 0, steepest = 0.0
  for distance in 50..12_000 by 100 {
    height = land.height(nearest_spot(point_of(from) + ahead * F64(distance)))
    slope = F64(height - here) / F64(distance)
    if slope > steepest { (skyline, steepest) = (height, slope) }
  }

  skyline
}
