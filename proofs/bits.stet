part of bits

// A proof's list can be longer than any that code can hold. So a lemma that calls `shared` requires
// a size that fits, without which it passes here but fails in a program that imports the package.

// The first byte in which two identifiers differ decides which is closer.
proof fn first_difference_decides(a: [u8], b: [u8], target: [u8], at: Int) {
  require a.size == target.size, b.size == target.size, 0 <= at < target.size
  require a[at] != b[at], every i in 0..at { a[i] == b[i] }

  claim (distance(a, target) < distance(b, target)) == ((a[at] ^ target[at]) < (b[at] ^ target[at]))
  claim distance(a, target) != distance(b, target)

  big_endian_order(xor(a, target), xor(b, target))
}

// Different identifiers are never at the same distance from a target.
pub proof fn no_ties(a: [u8], b: [u8], target: [u8]) {
  require a.size == target.size, b.size == target.size

  claim if a != b { distance(a, target) != distance(b, target) }

  if range_list(0, a.size).find_where(at => a[at] != b[at]) is some(at) {
    first_difference_decides(a, b, target, at)
  }
}

// If `far` shares fewer bits with `own` than `near` does, then one bit of the target decides which
// of the two is closer to it.
pub proof fn one_bit_decides(own: [u8], far: [u8], near: [u8], target: [u8]) {
  require far.size == own.size, near.size == own.size, target.size == own.size
  require own.size <= Size.max_items(), shared(own, far) < shared(own, near)

  claim if bit_at(own, shared(own, far)) != bit_at(target, shared(own, far)) {
    distance(far, target) < distance(near, target)
  } else {
    distance(near, target) < distance(far, target)
  }

  at = shared(own, far) / 8
  one_bit_decides_in_byte(own[at], far[at], near[at], target[at], shared(own, far) % 8)
  first_difference_decides(far, near, target, at)
}

proof fn one_bit_decides_in_byte(own: u8, far: u8, near: u8, target: u8, bit: Int) {
  require 0 <= bit < 8, (own ^ far).leading_zeros() == bit, (own ^ near).leading_zeros() > bit

  claim far != near
  claim ((far ^ target) < (near ^ target)) == ((own >> (7 - bit)) & 1 != (target >> (7 - bit)) & 1)
}

// Only one identifier shares all but its last bit with another.
pub proof fn last_bit_decides(own: [u8], a: [u8], b: [u8]) {
  require a.size == own.size, b.size == own.size, own.size <= Size.max_items()

  claim if shared(own, a) == 8 * own.size - 1 and shared(own, b) == 8 * own.size - 1 { a == b }
}
