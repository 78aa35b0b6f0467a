// The tray of new moons.
import ../rules/moon { Mass }
import ./hand
import ./presses
import ./show

table Kind | title: Str | mass: Mass {
  little   | "Small"    | 20
  middling | "Medium"   | 150
  large    | "Large"    | 1500
}

pub view Tray() {
  <section>
    <h2>
      if show.is_full { "All eight moons are in orbit" } else { "Drag a moon into orbit" }
    </h2>
    <div class="tray">
      for kind in Kind.all { <NewMoon kind={kind}/> }
    </div>
  </section>
}

view NewMoon(kind: Kind) {
  var landing: PointerEvent? = none

  fn land(event: PointerEvent) {
    hand.grab(show.spare_moon(kind.mass) else return, event)
    if hand.is_holding(event) { @landing = event }
  }

  fn move(event: PointerEvent) {
    if not hand.is_holding(event) { return }
    if @landing is some(landing) and presses.has_strayed(landing, event) { hand.lift() }
    hand.follow(event)
  }

  // A tap or a key adds the moon where there's room. A drag also ends in a click, which doesn't.
  fn add_unless_dragged(event: PointerEvent) {
    if hand.is_busy or (hand.has_lifted and event.click_count > 0) { return }
    if show.spare_moon(kind.mass) is some(moon) { show.put(moon) }
  }

  <button
    aria-label="{kind.title} moon"
    disabled={show.is_full or show.is_looking_back}
    on.pointerdown={land(event)}
    on.pointermove={move(event)}
    on.pointerup={hand.release(event)}
    on.pointercancel={hand.cancel(event)}
    on.click={add_unless_dragged(event)}
  >
    <span class="ball ball-{kind.name}"></span>
    {kind.title}
  </button>
}
