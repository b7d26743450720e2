test "the encoding, worked by hand" {
  expect run(all_clear, 5) == 0b1010
  expect run(all_set, 985_500) == 0x001e_1339
  expect end_of(0b1011) == 5 and fill_of(0b1011) == all_set
}

test "the run after a literal carries on from its last second" {
  expect fill_after(1 << 31) == all_set
  expect fill_after(all_set >> 1) == all_clear
}
