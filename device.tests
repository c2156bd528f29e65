test "sequence numbers count and compare across the wrap" {
  expect Sequence(250).plus(10) == 4
  expect Sequence(4).since(250) == 10
  expect Sequence(4).has_reached(250) and Sequence(4).has_reached(4)
  expect not Sequence(250).has_reached(4)
}

test "a target that's half the range behind looks as if it's ahead" {
  expect Sequence(128).has_reached(1)
  expect not Sequence(129).has_reached(1)
}

test "bits are laid out as the data sheet says" {
  expect Packet { commands: 0xdead_beef }.bits() == 0x0000_0000_dead_beef
  expect Packet { commands: 0x1000, wait: Sequence(0x7f) }.bits() == 0x8000_007f_0000_1000
  expect wait_bits(Sequence(0)) == 0x8000_0000 and wait_bits(none) == 0
  expect position_bits(9) == 0x8000_0009 and position_bits(none) == 0
}
