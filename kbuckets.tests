expect shared_bits<2>([0x00, 0x00], [0x80, 0x00]) == 0
expect shared_bits<2>([0xa5, 0xff], [0xa4, 0xff]) == 7
expect shared_bits<2>([0xa5, 0x00], [0xa5, 0x80]) == 8
expect shared_bits<2>([0xa5, 0x10], [0xa5, 0x11]) == 15
expect shared_bits<2>([0xa5, 0x10], [0xa5, 0x10]) == 16

// 0x7f is next to 0x80 as a number, but differs from it in every bit.
expect is_closer<1>([0xff], [0x7f], [0x80])

test "shared bits are the leading zeros of the exclusive or" (a: u32, b: u32) {
  expect shared_bits(a.be_bytes(), b.be_bytes()) == (a ^ b).leading_zeros()
}

test "closeness compares whole exclusive ors as numbers" (a: u32, b: u32, target: u32) {
  expect is_closer(a.be_bytes(), b.be_bytes(), target.be_bytes()) == ((a ^ target) < (b ^ target))
}

test "the last bit of a wide identifier counts" {
  zero = [u8(0); 64]
  var one = copy zero
  one[63] = 1
  expect shared_bits(zero, one) == 511
  expect is_closer(zero, one, zero) and not is_closer(one, zero, zero)
  expect not is_closer(one, one, zero)
}

test "an identifier is only read from bytes of its own width" {
  expect id_from_bytes<2>([1, 2]) == [1, 2]
  expect id_from_bytes<2>([1]) is none and id_from_bytes<2>([1, 2, 3]) is none
}
