// The rings' own clock, which starts at 0:00 for each disk and goes with the ice.

pub fn reading(time: Duration) -> Text {
  (hours, minutes, seconds) = (time / 1h, time / 1m % 60, (time / 1s % 60).zero_pad(2))
  if hours > 0 { "{hours}:{minutes.zero_pad(2)}:{seconds}" } else { "{minutes}:{seconds}" }
}

test reading {
  0s     => "0:00"
  14.99s => "0:14"
  100s   => "1:40"
  3599s  => "59:59"
  64m    => "1:04:00"
}
