// Measurements of the river, which leave out spray.
import shading { Vec2 }
import ./land
import ./speck { Speck, spacing }

// A speck that's less crowded than this is a drop, and not part of a body of water.
const solid_water: F32 = 0.85

// The top of the water in one meter of the basin's width, and how it's moving.
pub data Swell { height: F32, velocity: Vec2 = Vec2.zero() }

const swell_count = land.crest.x.to_int_clamped(0, 100)

// Where the bank is dry, the height is the ground's.
pub fn swells(specks: [Speck]) -> List<Swell> {
  var found = List.filled_by(swell_count, k => Swell { height: land.height_at(F32(k) + 0.5) })
  for speck in specks {
    if speck.density < solid_water or land.is_over_land(speck.at) { continue }
    edit swell = found[speck.at.x.to_int_clamped(0, swell_count - 1)]
    if speck.at.y > swell.height {
      swell = Swell { height: speck.at.y, velocity: speck.velocity }
    }
  }

  found
}

// A ship raises the level of so narrow a river. She also holds down part of its surface, so this is
// taken from a little above the middle of the heights.
pub fn river_level(specks: [Speck]) -> F32 {
  swells(specks).map(swell => swell.height).sorted()[swell_count * 6 / 10]
}

// How far above its usual level the river lies on the far bank. A splash that lands higher up is
// parted from it by a gap, and doesn't count.
pub fn run_up(specks: [Speck]) -> F32 {
  on_bank = specks.filter(speck => {
    is_over_bank = land.bank_foot.x < speck.at.x <= land.crest.x
    is_over_bank and speck.density >= solid_water and land.distance(speck.at) < spacing
  })

  var highest: F32 = 0
  for height in on_bank.map(speck => speck.at.y).sorted() {
    if highest < height < highest + 3 * spacing { highest = height }
  }

  min(highest, land.crest.y)
}
