// The rings' clock, and the ways to look at their past and go back to it.
import ../rules/clock
import ../rules/moments { Change }
import ./show
import ./slider { Slider }

// These buttons go when they're pressed, so the keyboard carries on from the slider.
fn back_to_now() {
  show.look_at(show.moment_count)
  Window.focus("look-back")
}

fn go_on() {
  show.go_on()
  Window.focus("look-back")
}

fn undo() {
  show.undo()
  if not show.can_undo { Window.focus("look-back") }
}

fn words_for(change: Change) -> Text { "{change.moon.title} {change.deed.words()}" }

fn stop_name() -> Text {
  if not show.is_looking_back { return "Now" }
  reading = clock.reading(show.time)
  "{reading}, before {words_for(show.next_change else return reading)}"
}

pub view LookingBack() {
  <section class="look-back">
    <span role="timer" aria-label="The rings' clock">{clock.reading(show.time)}</span>
    <label>
      <span>"Look back"</span>
      <Slider
        id="look-back"
        aria-valuetext={stop_name()}
        disabled={show.moment_count == 0}
        min="0"
        max={show.moment_count}
        setting={show.stop_shown}
        on.step={show.look_at(value.setting)}
      />
    </label>
    <button class="small" disabled={not show.can_undo} on.click={undo()}>"Undo"</button>
  </section>
  <section class="past">
    <p role="status">
      if show.is_looking_back {
        <strong>"This is the past, at {clock.reading(show.time)}."</strong>
        if show.next_change is some(change) { " Next, {words_for(change)}." }
      }
    </p>
    if show.is_looking_back {
      <div class="actions">
        <button class="small" on.click={back_to_now()}>"Back to now"</button>
        <button class="small" on.click={go_on()}>"Go on from here"</button>
      </div>
    }
  </section>
}
