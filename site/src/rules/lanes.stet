// The layout of the rings. The rules measure it in whole kilometers from the planet's center, and
// divide it into narrow circular lanes.

pub const ice_count = 100_000

pub const planet_km = 60_000
pub const disk_inner_km = 84_000
pub const disk_outer_km = 180_000

// Ice that goes beyond this has escaped, so the lanes reach all of the ice that stays.
pub const farthest_km = 7 * planet_km

pub const lane_km = 500
pub const lane_count = (farthest_km - planet_km) / lane_km

// The strip stops just past the moons' orbits, to leave most of its width to the disk.
pub const strip_end_km = 228_000

pub type Km = Int where planet_km <= it <= farthest_km
pub type Lane = Int where 0 <= it < lane_count

pub fn inner_edge(lane: Lane) -> Km { planet_km + lane * lane_km }

// This leaves out a factor of pi.
spec fn area_between(inner: Int, outer: Int) -> Int { outer * outer - inner * inner }

// The lane's share of the chunks, as a percentage of its share of the disk's area, rounded down.
pub spec fn is_density(percent: Int, lane: Int, chunks: Int) -> Bool {
  area = area_between(60_000 + 500 * lane, 60_500 + 500 * lane)
  percent == 100 * chunks * area_between(84_000, 180_000) / (100_000 * area)
}

// How dense a lane with this many chunks is, where the starting disk is 100. A lane that's farther
// out is longer, so it needs more chunks to be as dense.
pub fn density_percent(lane: Lane, chunks: Size) -> Int {
  require chunks <= ice_count
  claim is_density(result, lane, chunks)

  disk_area = disk_outer_km * disk_outer_km - disk_inner_km * disk_inner_km
  lane_area = lane_km * (2 * inner_edge(lane) + lane_km)
  100 * chunks * disk_area / (ice_count * lane_area)
}

// The lane at 120,000 km has 1/211 of the disk's area, and the one at 60,000 km has half of that.
expect density_percent(120, 475) == 100
expect density_percent(0, 475) == 199
