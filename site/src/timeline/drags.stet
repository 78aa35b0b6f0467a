// The two kinds of drag, a moon's and a slider's, and all that ends each. A drag's own pointer ends
// it by `release_moon` or `release_slider`, when it's lifted, canceled or taken into a pinch.
// Anything else does so by `interrupt_drags`, apart from a new disk, whose new Timeline has no
// drags.
part of timeline

// `another_time` is looking back at a moment or going back to one, and `choosing_now` is the last
// stop on "Look back".
type Interruption = change(MoonName, Deed) | another_time | choosing_now

fn Timeline.interrupt_drags(edit self, by: Interruption) {
  // A slider's drag isn't called off. It ends where it has got to, and no later step joins it.
  if by is not :choosing_now {
    @slider_presses.clear()
    @last_slide = none
  }

  if by.calls_off_drag_of(@held_moon) { @held_moon = none }
  if by.calls_off_drag_of(@present.lifted) { @present.lifted = none }

  // If a moon's drag goes on, undoing it mustn't take back the interruption too.
  @before_drag = none
}

// Otherwise letting go would bring back a moon that's gone, or one from another time.
fn Interruption.calls_off_drag_of(self, dragged: MoonName?) -> Bool {
  match self {
    :change(moon, :shattered) => dragged == moon
    :change(moon, :merged(into)) => dragged == moon or dragged == into
    :change(_, _) => false
    :another_time | :choosing_now => true
  }
}

pub fn Timeline.grab_moon(edit self, name: MoonName) {
  claim identical(self, Timeline { ..old self, held_moon: @held_moon })
  claim @held_moon == if @looking_at is none { name } else { none }

  if @looking_at is none { @held_moon = name }
}

// The ice feels a drag from its start, but it isn't a change unless the moon is `put` down.
pub fn Timeline.lift_moon(edit self) {
  claim if old @looking_at is not none { identical(self, old self) }
  claim identical(@moments, old @moments)

  if @held_moon is none or @held_moon == @present.lifted { return }
  @before_drag = @present.snapshot()
  @present.lifted = @held_moon
}

// A moon that hasn't been `put` down goes back to where it came from.
pub fn Timeline.release_moon(edit self) {
  claim if old @looking_at is not none { identical(self, old self) }
  claim identical(@moments, old @moments) and @held_moon is none

  if @looking_at is not none { return }
  (@held_moon, @before_drag) = (none, none)
  @present.lifted = none
}

// A press on Mass or Orbit is a drag once it has made a step.
type SliderPress = resting | dragging

// One step of a moon's slider, by the wall's clock.
data Slide { moon: MoonName, deed: Deed, at: MonotonicTime }

pub fn Timeline.press_slider(edit self, pointer: Int) {
  claim identical(self, Timeline { ..old self, slider_presses: @slider_presses })
  claim @slider_presses.has(pointer) == (@looking_at is none)

  if @looking_at is none { @slider_presses[pointer] = :resting }
}

pub fn Timeline.release_slider(edit self, pointer: Int) {
  claim identical(self, Timeline { ..old self, slider_presses: @slider_presses })

  _ = @slider_presses.swap_remove(pointer)
}

// A slider's step joins its last one in the middle of a drag, or else within a second, unless it
// cuts in on someone's drag. A key's step has no `pointer`.
pub fn Timeline.slide(edit self, moon: Moon, deed: Deed, at: MonotonicTime, pointer: Int?) {
  spec is_ended = pointer is some(id) and not (old @slider_presses).has(id)
  claim if old @looking_at is not none or is_ended { identical(self, old self) }
  claim identical(@moments, old @moments) or kept_a_change(old self, self)

  // A step is never undone as part of some other change.
  claim if not identical(@present, old @present) { moments.ends_with(@moments, moon.name, deed) }

  // Any other step is taken, and ends every slider's drag but its own.
  claim if old @looking_at is none and not is_ended {
    (any placed in @present.moons { identical(placed, moon) })
      and every id: Int { @slider_presses.has(id) == (pointer == id) }
  }

  if @looking_at is not none { return }
  is_mid_drag = if pointer is some(id) {
    (@slider_presses.get(id) else return) is :dragging
  } else {
    false
  }

  cuts_in = @slider_presses.any((_, press) => press is :dragging)
  joins = @last_slide is some(last)
    and last.moon == moon.name
    and last.deed == deed
    and (is_mid_drag or (at - last.at < 1s and not cuts_in))
  if joins { @interrupt_drags(:change(moon.name, deed)) } else { @keep_change(moon.name, deed) }

  // Of the sliders' drags, only this step's own goes on.
  @last_slide = Slide { moon: moon.name, deed, at }
  if pointer is some(id) { @slider_presses[id] = :dragging }
  @present.put(moon)
}
