// Arithmetic on identifiers. An identifier is a row of bits, which starts with the highest bit of
// its first byte. These functions take slices so that one proof covers every width.

part proofs/bits

// The exclusive or of two identifiers, read as one number.
pub spec fn distance(a: [u8], b: [u8]) -> Int {
  require a.size == b.size

  big_endian(xor(a, b))
}

spec fn xor(a: [u8], b: [u8]) -> [u8] {
  require a.size == b.size

  claim result.size == a.size, every at in 0..a.size { result[at] == a[at] ^ b[at] }

  range_list(0, a.size).map(at => a[at] ^ b[at])
}

// One bit of an identifier, where 0 is the first.
pub spec fn bit_at(id: [u8], bit: Int) -> u8 {
  require 0 <= bit < 8 * id.size

  (id[bit / 8] >> (7 - bit % 8)) & 1
}

// Counts the leading bits on which a and b agree.
pub fn shared(a: [u8], b: [u8]) -> Size {
  require a.size == b.size

  claim result <= 8 * a.size
  claim every bit in 0..result { bit_at(a, bit) == bit_at(b, bit) }
  claim if result < 8 * a.size { bit_at(a, result) != bit_at(b, result) }
  claim (result == 8 * a.size) == (a == b)

  // The same in bytes, for the proof of `nearest`.
  claim every at in 0..result / 8 { a[at] == b[at] }
  claim if result < 8 * a.size {
    (a[result / 8] ^ b[result / 8]).leading_zeros() == result % 8
  }

  for at in 0..a.size {
    if a[at] != b[at] { return 8 * at + (a[at] ^ b[at]).leading_zeros() }
  }

  8 * a.size
}

// Whether a's exclusive-or distance to the target is less than b's.
pub fn is_closer(a: [u8], b: [u8], target: [u8]) -> Bool {
  require a.size == target.size, b.size == target.size

  claim result == (distance(a, target) < distance(b, target))

  for at in 0..target.size {
    if a[at] != b[at] {
      proof first_difference_decides(a, b, target, at)
      return (a[at] ^ target[at]) < (b[at] ^ target[at])
    }
  }

  false
}

// Whether a and b differ in this bit, where 0 is the first.
pub fn differ_at(a: [u8], b: [u8], bit: Size) -> Bool {
  require a.size == b.size, bit < 8 * a.size

  claim result == (bit_at(a, bit) != bit_at(b, bit))

  ((a[bit / 8] ^ b[bit / 8]) >> (7 - bit % 8)) & 1 == 1
}

// Makes `id` share exactly `depth` leading bits with `own`, and leaves its later bits alone.
pub fn branch_off(edit id: [u8], own: [u8], depth: Size) {
  require id.size == own.size, depth < 8 * own.size

  claim shared(own, id) == depth
  claim every bit in depth + 1..8 * own.size { bit_at(id, bit) == bit_at(old id, bit) }

  at = depth / 8
  id[..at].copy_from(own[..at])
  flipped = own[at] ^ (0x80 >> (depth % 8))
  later: u8 = 0x7f >> (depth % 8)
  id[at] = (flipped & ~later) | (id[at] & later)
}
