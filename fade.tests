test faded {
  0, 10, 3ms, 999us        => 0
  0, 10, 3ms, 1ms          => 3
  0, 10, 3ms, 2999us       => 6
  0, 10, 3ms, 3ms          => 10
  10, 0, 3ms, 1ms          => 7
  10, 0, 3ms, 2ms          => 4
  10, 0, 3ms, 1h           => 0
  10, 99, 0s, 0s           => 99
  0, 65535, 10m, 599_999ms => 65534
  65535, 0, 10m, 599_999ms => 1
}
