// The state of the show: the world, and the clock that runs it.
import gpu
import ../rules/moon { Mass, Moon }
import ../rules/names { MoonName, max_moons }
import ../scenes { Scene }
import ../world { Count, Counted, Disks, World }

pub table Speed | title: Str | factor: Int {
  paused        | "Pause"    | 0
  slow          | "1×"       | 1
  fast          | "4×"       | 4
  fastest       | "16×"      | 16
}

var disks = Disks()

pub var speed = Speed.slow
pub var has_gpu: Bool? = none

// The ice lives on the GPU, so there's a world only while there's one of those.
pub var world: World? = none

pub live disks_started = @disks.started
pub live time: Duration = @world?.time else 0s
pub live moons: List<Moon> = @world?.moons else []
pub live orbiting_moons: List<Moon> = @world?.orbiting_moons() else []
pub live is_full = @moons.size == max_moons

var selected_name: MoonName? = none

pub live selected: Moon? = @moons.get(@moons.find_where(moon => moon.name == @selected_name) else 0)

// The latest thing that's worth telling the visitor about.
type News = started(Scene) | moon_added | shattered(MoonName) | ice_lost

var news = News.started(:smooth)

pub live hint: Text = match @news {
  :started(scene) => scenes.hint(scene)
  :moon_added => "Kicked ice glows gold until collisions calm it. Give it a few laps."
  :shattered(name) => "{name.title} is gone, and any ice that it had gathered is back in the rings."
  :ice_lost => "The browser reset its graphics, so the ice has started over."
}

// A browser may take its GPU away, as after a long sleep, and then have none for a while.
task find_gpu {
  var kept: List<Moon>? = none
  loop {
    @has_gpu = await gpu.start()
    if @has_gpu == true {
      start_disk(kept else [])
      if kept is not none { @news = :ice_lost }
      await gpu.lost()
      kept = @moons
      (@has_gpu, @world) = (none, none)
    }

    await sleep(2s)
  }
}

pub fn start(scene: Scene) {
  if @has_gpu != true { return }
  start_disk(scene.moons())
  @news = :started(scene)
  @speed = best_speed(scene)
}

fn start_disk(first_moons: [Moon]) { @world = @disks.start(first_moons) }

table best_speed(scene: Scene) -> Speed {
  :smooth or :gap or :giant           => :slow
  :shepherds or :resonance or :family => :fast
}

pub fn set_speed(chosen: Speed) { @speed = chosen }

pub fn pass(elapsed: Duration) {
  if edit @world is some(world) { world.advance(elapsed * @speed.factor) }
}

pub fn begin_count() -> Count? {
  if edit @world is some(world) { world.begin_count() } else { none }
}

pub fn finish_count(counted: Counted) {
  if edit @world is some(world) { world.finish_count(counted) }
}

pub fn spare_moon(mass: Mass) -> Moon? { (try @world).spare_moon(mass) }

pub fn put(moon: Moon) {
  if @moons.is_empty() or @news == :shattered(moon.name) { @news = :moon_added }
  if edit @world is some(world) { world.put(moon) }
  select(moon.name)
}

pub fn lift(name: MoonName?) {
  if edit @world is some(world) { world.lifted = name }
}

pub fn select(name: MoonName) { @selected_name = name }

pub fn shatter(name: MoonName) {
  if edit @world is some(world) { world.shatter(name) }
  @news = :shattered(name)
}
