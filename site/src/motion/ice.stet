// All of the ice, which stays on the GPU.
import gpu
import shading { random }
import ../rules/census { Code }
import ../rules/lanes { ice_count }
import ../rules/names { MoonName }
import ./body { Body }
import ./chunk { Chunk }
import ./collisions { Crowd }

// A chunk is never added or removed. Only its fate changes.
pub type Ice { pub readonly chunks: gpu.Buffer<Chunk>, crowds: gpu.Buffer<Crowd>, seed: u32 = 0 }
  claim @chunks.size == ice_count

pub fn Ice.smooth_disk() -> Ice {
  Ice {
    chunks: gpu.Buffer.filled_by(ice_count, number => Chunk.in_disk(number)),
    crowds: gpu.Buffer.filled(collisions.cell_count, Crowd {}),
  }
}

pub fn Ice.step(edit self, moons: [Body], time: F32) {
  @gather_crowds()
  @seed = @seed +% ice_count
  @chunks.each((number, edit chunk) => {
    if collisions.cell_of(chunk) is some(cell) {
      luck = random(@seed +% u32.wrap(number))
      collisions.collide(edit chunk, @crowds.items()[cell], time, luck)
    }

    chunk.fly(moons, time)
  })
}

fn Ice.gather_crowds(edit self) {
  @crowds.each((_, edit crowd) => { crowd = Crowd {} })
  @crowds.scatter(
    ice_count,
    (a, b) => a.join(b),
    number => {
      chunk = @chunks.items()[number]
      (try collisions.cell_of(chunk), Crowd.of(chunk))
    },
  )
}

pub fn Ice.spill(edit self, moon: Body) {
  @chunks.each((number, edit chunk) => {
    if chunk.fate == :on_moon(moon.name) { chunk = Chunk.spilled_from(moon, number) }
  })
}

pub fn Ice.hand_over(edit self, from: MoonName, to: MoonName) {
  @chunks.each((_, edit chunk) => {
    if chunk.fate == :on_moon(from) { chunk.fate = :on_moon(to) }
  })
}

// Where each chunk is, for a Census to count.
pub fn Ice.roll_call(self) -> gpu.Buffer<Code> {
  claim result.size == ice_count

  gpu.Buffer.filled_by(@chunks.size, number => @chunks.items()[number].place().code())
}
