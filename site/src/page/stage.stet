// The canvas that shows the planet and its rings.
import browser
import graphics
import shading { vec2 }
import ../motion/body { Body }
import ../picture/camera { Camera }
import ../picture/moons
import ../picture/picture
import ./show

var screen: HTMLCanvasElement? = none
var size = vec2(1, 1)
live camera = Camera.fitted(@size)

task play {
  run while show.has_gpu == true and @screen is some(canvas)

  var last_frame = await Window.next_frame()
  loop {
    now = await Window.next_frame()

    // A hidden tab gets no frames, and a slow GPU mustn't fall further behind, so the gap is
    // limited.
    show.pass(min(now - last_frame, 50.0) / 1000.0)
    last_frame = now
    graphics.resize_to_display(canvas)
    @size = vec2(F32(canvas.client_width), F32(canvas.client_height))
    if show.world is some(world) { picture.draw(canvas, world, @camera) }
  }
}

pub view Stage() {
  <div class="stage">
    <canvas
      id="rings"
      role="img"
      aria-label="A planet and its rings of ice, seen from above."
      on.mount={@screen = element}
    ></canvas>
    if show.world is some(world) {
      for moon in world.bodies() key moon.name { <NameTag moon={moon}/> }
    }
  </div>
}

view NameTag(moon: Body) {
  center = @camera.pixel_of(moon.at)
  top = center.y + moons.drawn_radius(moon, @camera) * @camera.scale

  <span class="name-tag" style.left="{F64(center.x)}px" style.top="{F64(top)}px">
    {moon.name.title}
  </span>
}
