// Counts where all of the ice is. The GPU reports one number for each chunk, and every figure that
// the page shows is counted from those.
import ./lanes { Lane, ice_count, lane_count }
import ./names { MoonName, max_moons }

// A chunk that's `astray` is still in the rings, but its orbit fits none of the lanes.
pub type Place = in_lane(Lane) | astray | on_moon(MoonName) | fallen | escaped

const first_moon_code = 3
const first_lane_code = first_moon_code + max_moons

// A Place as one number, which is quick to bring back from the GPU.
pub type Code = u32 where it < first_lane_code + lane_count

pub fn Place.code(self) -> Code {
  claim place_of(result) == self

  match self {
    :astray => 0
    :fallen => 1
    :escaped => 2
    :on_moon(name) => u32(first_moon_code + Int(name))
    :in_lane(lane) => u32(first_lane_code + lane)
  }
}

fn place_of(code: Code) -> Place {
  match Int(code) {
    0 => :astray
    1 => :fallen
    2 => :escaped
    n if n < first_lane_code => :on_moon(MoonName.all[n - first_moon_code])
    n => :in_lane(n - first_lane_code)
  }
}

pub type Census {
  by_lane: List<Size>,
  astray: Size,
  by_moon: List<Size>,
  pub readonly fallen: Size,
  pub readonly escaped: Size,
} where by_lane.size == lane_count and by_moon.size == max_moons
  // Ice in the rings, on moons, fallen and escaped always totals the starting count.
  claim @by_lane.sum() + @astray + @by_moon.sum() + @fallen + @escaped == ice_count

pub fn Census.of(codes: [Code]) -> Census {
  require codes.size == ice_count
  claim result.in_rings() == codes.count(code => place_of(code) is :in_lane(_) | :astray)
  claim result.on_moons() == codes.count(code => place_of(code) is :on_moon(_))
  claim result.fallen == codes.count(code => place_of(code) is :fallen)
  claim result.escaped == codes.count(code => place_of(code) is :escaped)
  claim every name: MoonName {
    result.on_moon(name) == codes.count(code => place_of(code) == :on_moon(name))
  }

  claim every lane: Lane {
    result.by_lane[lane] == codes.count(code => place_of(code) == :in_lane(lane))
  }

  var by_lane = List<Size>.filled(lane_count, 0), by_moon = List<Size>.filled(max_moons, 0)
  var astray = 0, fallen = 0, escaped = 0
  for at, code in codes {
    invariant by_lane.sum() + astray + by_moon.sum() + fallen + escaped == at
    invariant by_lane.sum() + astray == codes[..at].count(c => place_of(c) is :in_lane(_) | :astray)
    invariant by_moon.sum() == codes[..at].count(c => place_of(c) is :on_moon(_))
    invariant fallen == codes[..at].count(c => place_of(c) is :fallen)
    invariant escaped == codes[..at].count(c => place_of(c) is :escaped)

    invariant every lane: Lane {
      by_lane[lane] == codes[..at].count(c => place_of(c) == :in_lane(lane))
    }

    match place_of(code) {
      :in_lane(lane) => by_lane[lane] += 1
      :astray => astray += 1
      :on_moon(name) => by_moon[Int(name)] += 1
      :fallen => fallen += 1
      :escaped => escaped += 1
    }
  }

  Census { by_lane, astray, by_moon, fallen, escaped }
}

// A new disk is all in the rings, though its lanes aren't known until it has been counted.
pub fn Census.of_new_disk() -> Census {
  claim result.in_rings() == 100_000

  Census {
    by_lane: List<Size>.filled(lane_count, 0),
    astray: ice_count,
    by_moon: List<Size>.filled(max_moons, 0),
    fallen: 0,
    escaped: 0,
  }
}

// Moves a moon's ice back to the rings, where the next count will find its lanes.
pub fn Census.after_spill(self, name: MoonName) -> Census {
  claim result.in_rings() == @in_rings() + @on_moon(name)
  claim result.on_moons() == @on_moons() - @on_moon(name)
  claim result.fallen == @fallen and result.escaped == @escaped and result.by_lane == @by_lane
  claim every other: MoonName {
    result.on_moon(other) == if other == name { 0 } else { @on_moon(other) }
  }

  var by_moon = copy @by_moon
  by_moon[Int(name)] = 0
  Census { ..copy self, astray: @astray + @on_moon(name), by_moon }
}

// Moves one moon's ice to another.
pub fn Census.after_hand_over(self, from: MoonName, to: MoonName) -> Census {
  require from != to
  claim result.in_rings() == @in_rings() and result.on_moons() == @on_moons()
  claim result.fallen == @fallen and result.escaped == @escaped and result.by_lane == @by_lane
  claim result.on_moon(from) == 0 and result.on_moon(to) == @on_moon(to) + @on_moon(from)
  claim every other: MoonName {
    other == from or other == to or result.on_moon(other) == @on_moon(other)
  }

  var by_moon = copy @by_moon
  by_moon[Int(from)] = 0
  by_moon[Int(to)] += @on_moon(from)
  Census { ..copy self, by_moon }
}

pub fn Census.in_rings(self) -> Int {
  claim never panics

  @by_lane.sum() + @astray
}

pub fn Census.on_moons(self) -> Int { @by_moon.sum() }
pub fn Census.on_moon(self, name: MoonName) -> Size { @by_moon[Int(name)] }

// Each lane's density, where the starting disk is 100.
pub fn Census.densities(self) -> List<Int> {
  claim result.size == lane_count
  claim every lane: Lane { lanes.is_density(result[lane], lane, @by_lane[lane]) }

  List.filled_by(lane_count, lane => lanes.density_percent(lane, @by_lane[lane]))
}

pub proof fn the_four_figures_add_up(census: Census) {
  claim census.in_rings() + census.on_moons() + census.fallen + census.escaped == 100_000
}
