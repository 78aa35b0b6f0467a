// A slider that a scroll can start on. A browser moves the thumb as soon as a finger lands, and
// only then finds out that the finger is scrolling.
import browser

// Chromium chooses between sliding and scrolling once a finger has gone this many pixels. To choose
// any sooner could set the slider and then scroll.
const room_to_choose = 15.0

// `pointer` is the id of the finger or mouse that made the step. A key's has none.
pub data Step { setting: Int, pointer: Int? }

// What a finger has `landed` on is set only if it lifts without going anywhere.
type Press = landed(PointerEvent, on: Int?) | sliding | ignored

pub view Slider(setting: Int, on.press: Int, on.step: Step, on.release: Int, ...input) {
  var field: HTMLInputElement? = none
  var presses = Map<Int, Press>()
  var inputs = 0

  // An input event doesn't say who made it, but it comes straight after that pointer's or key's.
  var mover: Int? = none

  // Stet leaves a thumb alone while it's held, so this puts it back when a step isn't taken.
  task show_setting {
    restart on setting, @inputs

    await next_draw()
    if @field is some(field) { field.value = "{setting}" }
  }

  fn press(event: PointerEvent) {
    if event.button != 0 { return }

    is_pinch = event.touch and @presses.any((_, other) => other is :landed(_, _))
    @presses[event.id] = if event.touch or event.pen { :landed(event, none) } else { :sliding }
    for _, edit held in @presses {
      if is_pinch and held is :landed(_, _) { held = :ignored }
    }

    @mover = event.id
    on.press(event.id)
  }

  fn move(event: PointerEvent) {
    held = @presses.get(event.id) else return
    @mover = event.id
    :landed(landing, _) = held else return
    (across, down) = (event.client_x - landing.client_x, event.client_y - landing.client_y)
    if across.hypot(down) <= room_to_choose { return }
    @presses[event.id] = if across.abs() >= down.abs() { :sliding } else { :ignored }
  }

  fn input(chosen: Int) {
    @inputs += 1
    id = @mover else return on.step(Step { setting: chosen, pointer: none })
    match @presses[id] {
      :landed(landing, _) => @presses[id] = :landed(landing, chosen)
      :sliding => on.step(Step { setting: chosen, pointer: id })
      :ignored => {}
    }
  }

  fn lift(event: PointerEvent) {
    if @presses.get(event.id) is some(:landed(_, some(chosen))) {
      on.step(Step { setting: chosen, pointer: event.id })
    }

    forget(event)
  }

  fn forget(event: PointerEvent) {
    _ = @presses.swap_remove(event.id)
    if @mover == event.id { @mover = none }
    on.release(event.id)
  }

  <input
    type="range"
    ...
    value={setting}
    on.mount={@field = element}
    on.input={input(value)}
    on.keydown={@mover = none}
    on.pointerdown={press(event)}
    on.pointermove={move(event)}
    on.pointerup={lift(event)}
    on.pointercancel={forget(event)}
  />
}
