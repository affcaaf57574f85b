test raw_energy {
  -6.0564518299999995 => -6_056_451_830
  1e9                 => 1_000_000_000_000_000_000
  -1e9                => -1_000_000_000_000_000_000
  1000000000.001      => none
  1.4e-9              => 1
  1.6e-9              => 2
  1e-12               => 0
}
