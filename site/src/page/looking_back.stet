// The rings' clock, and the ways to look at their past.
import ../rules/clock
import ./show

// These buttons go when they're pressed, so the keyboard carries on from the slider.
fn back_to_now() {
  show.look_at(show.moment_count)
  Window.focus("look-back")
}

fn go_on() {
  show.go_on()
  Window.focus("look-back")
}

pub view LookingBack() {
  <section class="look-back">
    <span role="timer" aria-label="The rings' clock">{clock.reading(show.time)}</span>
    <label>
      <span>"Look back"</span>
      <input
        id="look-back"
        type="range"
        aria-valuetext={if show.is_looking_back { clock.reading(show.time) } else { "Now" }}
        disabled={show.moment_count == 0}
        min="0"
        max={show.moment_count}
        value={show.stop_shown}
        on.input={show.look_at(value)}
      />
    </label>
  </section>
  <section class="past">
    <p role="status">
      if show.is_looking_back {
        <strong>"This is the past, at {clock.reading(show.time)}."</strong>
      }
    </p>
    if show.is_looking_back {
      <div class="actions">
        <button class="small" on.click={back_to_now()}>"Back to now"</button>
        <button class="small" on.click={go_on()}>"Go on from here"</button>
      </div>
    }
  </section>
}
