// The rings' clock.
import ../rules/clock
import ./show

pub view LookingBack() {
  <section class="look-back">
    <span role="timer" aria-label="The rings' clock">{clock.reading(show.time)}</span>
  </section>
}
