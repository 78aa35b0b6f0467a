// The place that the visitor last touched. What's found there is kept up to date, so a gap becomes
// unexplained as soon as its moon is taken away.
import ../finding { Finding }
import ../rules/gaps { Gap }
import ../rules/moon { Moon }
import ./show
import ./survey

// A touch is forgotten once its `disk` has been replaced.
data Touch { km: Int, slack: Int, disk: Int }

var last_touch: Touch? = none

pub live last_km: Int? = @last_touch?.km

pub live found = look_again()

pub live gap: Gap? = if @found is some(:gap(touched, _)) { touched } else { none }

pub live culprit: Moon? = if @found is some(:gap(_, some(credit))) {
  show.moons.first_where(moon => moon.name == credit.moon)
} else {
  none
}

fn look_again() -> Finding? {
  Touch { km, slack, disk } = try @last_touch
  if disk != show.disks_started { return none }
  (try show.timeline).touch(km, slack)
}

pub fn touch(km: Int, km_per_pixel: F64, event: PointerEvent) {
  pixels = if event.touch { 9.0 } else { 3.0 }
  @last_touch = Touch {
    km,
    slack: (pixels * km_per_pixel).to_int_clamped(),
    disk: show.disks_started,
  }
}

pub fn touch_exactly(km: Int) {
  @last_touch = Touch { km, slack: 0, disk: show.disks_started }
}

// Goes outward from gap to gap, and then back to the first.
pub fn touch_next_gap() {
  passed = @gap?.end else 0
  next = survey.open_gaps.first_where(other => other.first > passed)
    else (survey.open_gaps.first() else return)
  touch_exactly((next.inner() + next.outer()) / 2)
}
