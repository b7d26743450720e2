test "the encoding, worked by hand" {
  expect run(all_clear, 5) == 0x8000_0000_0000_0005
  expect run(all_set, 500_571) == 0xc000_0000_0007_a35b
  expect group_of(0b1010) == 0b1010 and repeats_of(0b1010) == 1
}

test "a literal's last second isn't mistaken for a run's flag" {
  last_second: u64 = 1 << 62
  expect not is_run(last_second)
  expect group_of(last_second) == last_second and repeats_of(last_second) == 1
}

test groups_for {
  0          => 0
  1          => 1
  63         => 1
  64         => 2
  31_536_000 => 500_572
}
