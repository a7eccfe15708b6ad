expect shared_bits<2>([0x00, 0x00], [0x80, 0x00]) == 0
expect shared_bits<2>([0xa5, 0xff], [0xa4, 0xff]) == 7
expect shared_bits<2>([0xa5, 0x00], [0xa5, 0x80]) == 8
expect shared_bits<2>([0xa5, 0x10], [0xa5, 0x11]) == 15
expect shared_bits<2>([0xa5, 0x10], [0xa5, 0x10]) == 16

// 0x7f is next to 0x80 as a number, but differs from it in every bit.
expect is_closer<1>([0xff], [0x7f], [0x80])

test "shared bits are the leading zeros of the exclusive or" (a: u32, b: u32) {
  expect shared_bits(a.be_bytes(), b.be_bytes()) == (a ^ b).leading_zeros()
}

test "closeness compares whole exclusive ors as numbers" (a: u32, b: u32, target: u32) {
  expect is_closer(a.be_bytes(), b.be_bytes(), target.be_bytes()) == ((a ^ target) < (b ^ target))
}

test "the last bit of a wide identifier counts" {
  zero = [u8(0); 64]
  var one = copy zero
  one[63] = 1
  expect shared_bits(zero, one) == 511
  expect is_closer(zero, one, zero) and not is_closer(one, zero, zero)
  expect not is_closer(one, one, zero)
}

fn flipped<n>(id: Id<n>, bit: Int) -> Id<n> {
  var other = copy id
  other[bit / 8] ^= 0x80 >> (bit % 8)
  other
}

// `far` differs from the target in just one bit, and `near` differs in all the bits after that one.
fn expect_each_bit_to_count<n>(target: Id<n>) {
  var near = copy target
  for bit in reverse 0..8 * n {
    far = flipped(target, bit)
    expect shared_bits(target, far) == bit and shared_bits(near, target) == bit + 1
    expect is_closer(near, far, target) and not is_closer(far, near, target)
    expect not is_closer(far, far, target)
    near = flipped(near, bit)
  }
}

test "each bit of 20 or 32 bytes outweighs all the later ones" (short: Id<20>, long: Id<32>) {
  expect_each_bit_to_count(short)
  expect_each_bit_to_count(long)
}

test "identifiers of 20 and 32 bytes are read whole" (short: Id<20>, long: Id<32>) {
  expect id_from_bytes<20>(short) == short and id_from_bytes<32>(long) == long
  expect id_from_bytes<20>(long) is none and id_from_bytes<32>(short) is none
}

test "an identifier is only read from bytes of its own width" {
  expect id_from_bytes<2>([1, 2]) == [1, 2]
  expect id_from_bytes<2>([1]) is none and id_from_bytes<2>([1, 2, 3]) is none
}
