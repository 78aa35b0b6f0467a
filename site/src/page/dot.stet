// A dot in a moon's color, which stands for it in the list and on the strip.
import ../rules/names { MoonName }

pub view Dot(name: MoonName) {
  (red, green, blue) = (name.color >> 16, (name.color >> 8) & 255, name.color & 255)

  <i class="dot" style.color="rgb({red} {green} {blue})"></i>
}
