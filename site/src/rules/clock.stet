// The rings' own clock, which starts at 0:00 for each disk and goes with the ice.

pub fn reading(time: Duration) -> Text {
  (hours, minutes, seconds) = (time / 1h, time / 1m % 60, (time / 1s % 60).zero_pad(2))
  if hours > 0 { "{hours}:{minutes.zero_pad(2)}:{seconds}" } else { "{minutes}:{seconds}" }
}

test reading {
  0s     => "0:00"
  14.99s => "0:14"
  100s   => "1:40"
  3599s  => "59:59"
  64m    => "1:04:00"
}

// The spacing of marks along the whole time since 0:00. It starts at `finest`, and doubles whenever
// `most` of them have been used.
pub fn spacing(time: Duration, finest: Duration, most: Int) -> Duration {
  require finest > 0s and most > 1
  claim result >= finest and time / result < most

  var between = finest
  while time / between >= most { between *= 2 }
  between
}

test spacing {
  0s, 15s, 16      => 15s
  239.99s, 15s, 16 => 15s
  4m, 15s, 16      => 30s
  479.99s, 15s, 16 => 30s
  8m, 15s, 16      => 1m
  16m, 15s, 16     => 2m
}
