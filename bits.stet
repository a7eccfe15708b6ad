// Arithmetic on identifiers. An identifier is a row of bits, which starts with the highest bit of
// its first byte. These functions take slices so that one proof covers every width.

// Counts the leading bits on which a and b agree.
pub fn shared(a: [u8], b: [u8]) -> Size {
  require a.size == b.size

  for at in 0..a.size {
    if a[at] != b[at] { return 8 * at + (a[at] ^ b[at]).leading_zeros() }
  }

  8 * a.size
}

// Whether a's exclusive-or distance to the target is less than b's.
pub fn is_closer(a: [u8], b: [u8], target: [u8]) -> Bool {
  require a.size == target.size, b.size == target.size

  for at in 0..target.size {
    if a[at] != b[at] { return (a[at] ^ target[at]) < (b[at] ^ target[at]) }
  }

  false
}

// Whether a and b differ in this bit, where 0 is the first.
pub fn differ_at(a: [u8], b: [u8], bit: Size) -> Bool {
  require a.size == b.size, bit < 8 * a.size

  ((a[bit / 8] ^ b[bit / 8]) >> (7 - bit % 8)) & 1 == 1
}
