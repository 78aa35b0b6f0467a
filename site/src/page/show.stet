// The state of the show: the timeline and the speed that it runs at, the selected moon, the news,
// and whether there's a GPU.
import gpu
import ../rules/clock
import ../rules/merger { Merger }
import ../rules/moments { Change, Deed }
import ../rules/moon { Mass, Moon }
import ../rules/names { MoonName, max_moons }
import ../scenes { Scene }
import ../timeline { Timeline }
import ../world { Count, Counted, Disks }

pub table Speed | title: Str | factor: Int {
  paused        | "Pause"    | 0
  slow          | "1×"       | 1
  fast          | "4×"       | 4
  fastest       | "16×"      | 16
}

var disks = Disks()

pub var speed = Speed.slow
pub var has_gpu: Bool? = none

// The ice lives on the GPU, so there's a timeline only while there's one of those.
pub var timeline: Timeline? = none

// How often the show has gone to another disk or another time. The counting of the ice restarts at
// each, so that the new time is counted at once.
pub var jumps = 0

pub live disks_started = @disks.started
pub live moment_count: Int = @timeline?.moments.size else 0
pub live is_looking_back = @timeline?.looking_at is not none
pub live next_change: Change? = @timeline?.next_change()
pub live can_undo: Bool = @timeline?.can_undo() else false
pub live stop_shown: Int = @timeline?.looking_at else @moment_count

// `speed` waits for her return, while time stands still.
pub live pace: Speed = if @is_looking_back { :paused } else { @speed }

pub live present_time: Duration = @timeline?.present.time else 0s

// These are of the time that's shown.
pub live time: Duration = @timeline?.shown().time else 0s
pub live moons: List<Moon> = @timeline?.shown().moons else []
pub live orbiting_moons: List<Moon> = @timeline?.shown().orbiting_moons() else []
pub live is_full = @moons.size == max_moons

var selected_name: MoonName? = none

pub live selected: Moon? = @moons.get(@moons.find_where(moon => moon.name == @selected_name) else 0)

// The latest thing that's worth telling the visitor about.
type News =
  | started(Scene)
  | moon_added
  | shattered(MoonName)
  | merged(gone: MoonName, into: MoonName)
  | ice_lost
  | went_back(Duration)

var news = News.started(:smooth)

pub live hint: Text = match @news {
  :started(scene) => scenes.hint(scene)
  :moon_added => "Kicked ice glows gold until collisions calm it. Give it a few laps."
  :shattered(name) => "{name.title} is gone, and any ice that it had gathered is back in the rings."
  :merged(gone, into) => "{gone.title} has merged into {into.title}."
  :ice_lost => "The browser reset its graphics, so the ice has started over."
  :went_back(earlier) => "You went back to {clock.reading(earlier)}. The graph's dashed line is from the try that you left."
}

// A browser may take its GPU away, as after a long sleep, and then have none for a while.
task find_gpu {
  var kept: List<Moon>? = none
  loop {
    @has_gpu = await gpu.start()
    if @has_gpu == true {
      start_disk(kept else [])
      if kept is not none { @news = :ice_lost }
      await gpu.lost()
      kept = @timeline?.present.moons
      (@has_gpu, @timeline) = (none, none)
    }

    await sleep(2s)
  }
}

pub fn start(scene: Scene) {
  if @has_gpu != true { return }
  start_disk(scene.moons())
  @news = :started(scene)
  @speed = best_speed(scene)
}

fn start_disk(first_moons: [Moon]) {
  @timeline = Timeline(@disks.start(first_moons))
  @jumps += 1
}

table best_speed(scene: Scene) -> Speed {
  :smooth or :gap or :giant           => :slow
  :shepherds or :resonance or :family => :fast
}

pub fn set_speed(chosen: Speed) {
  if not @is_looking_back { @speed = chosen }
}

pub fn look_at(stop: Int) {
  if edit @timeline is some(timeline) { timeline.look_at(stop) }
  @jumps += 1
}

pub fn go_on() {
  if edit @timeline is some(timeline) { timeline.go_on() }
  try_again()
}

pub fn undo() {
  if edit @timeline is some(timeline) { timeline.undo() }
  try_again()
}

fn try_again() {
  (@speed, @news) = (:paused, :went_back(@time))
  @jumps += 1
}

pub fn pass(elapsed: Duration) {
  if edit @timeline is some(timeline) { timeline.pass(elapsed * @speed.factor) }
}

pub fn begin_count() -> Count? {
  if edit @timeline is some(timeline) { timeline.begin_count() } else { none }
}

pub fn finish_count(counted: Counted) {
  if edit @timeline is some(timeline) { timeline.finish_count(counted) }
}

pub fn spare_moon(mass: Mass) -> Moon? { (try @timeline).present.spare_moon(mass) }

pub fn grab_moon(name: MoonName) {
  if edit @timeline is some(timeline) { timeline.grab_moon(name) }
}

pub fn lift_moon() {
  if edit @timeline is some(timeline) { timeline.lift_moon() }
}

pub fn release_moon() {
  if edit @timeline is some(timeline) { timeline.release_moon() }
}

pub fn put(moon: Moon) {
  is_back = @news is :shattered(gone) | :merged(gone, _) and gone == moon.name
  if @moons.is_empty() or is_back { @news = :moon_added }
  if edit @timeline is some(timeline) { timeline.put(moon) }
  select(moon.name)
}

pub fn press_slider(pointer: Int) {
  if edit @timeline is some(timeline) { timeline.press_slider(pointer) }
}

pub fn release_slider(pointer: Int) {
  if edit @timeline is some(timeline) { timeline.release_slider(pointer) }
}

pub fn slide(moon: Moon, deed: Deed, pointer: Int?) {
  if edit @timeline is some(timeline) { timeline.slide(moon, deed, Clock.monotonic(), pointer) }
  select(moon.name)
}

pub fn select(name: MoonName) { @selected_name = name }

pub fn shatter(name: MoonName) {
  if edit @timeline is some(timeline) { timeline.shatter(name) }
  @news = :shattered(name)
}

// Merges a moon with its nearest neighbor, if they can be.
pub fn merge(name: MoonName) -> Merger? {
  done = try if edit @timeline is some(timeline) { timeline.merge(name) } else { none }
  @news = :merged(done.gone, done.merged.name)
  select(done.merged.name)
  done
}
