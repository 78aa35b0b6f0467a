// The moons that a visitor can have, which are named after Saturn's.

pub const max_moons = 8

pub table MoonName | title: Str   | color: u32 {
  pan              | "Pan"        | 0xffb454
  daphnis          | "Daphnis"    | 0x5fe0c0
  prometheus       | "Prometheus" | 0xff7f96
  pandora          | "Pandora"    | 0xb79cff
  atlas            | "Atlas"      | 0xb5e260
  janus            | "Janus"      | 0x62b8ff
  mimas            | "Mimas"      | 0xff8f5c
  tethys           | "Tethys"     | 0xf591e6
}

expect MoonName.all.size == max_moons
