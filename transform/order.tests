test reversed {
  0, 1          => 0
  1, 2          => 1
  1, 8          => 4
  0b001_101, 64 => 0b101_100
}
