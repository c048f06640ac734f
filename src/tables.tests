test degrees {
  0              => "0.0000000"
  1              => "0.0000001"
  -1             => "-0.0000001"
  615_000_042    => "61.5000042"
  -1_800_000_000 => "-180.0000000"
}
