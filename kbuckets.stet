// A bounded table of contacts for a member of a peer-to-peer network, in the style of Kademlia.

pub module

import arrays
import ./bits

// An identifier of n bytes, with its most significant bit first. Kademlia and BitTorrent use 20
// bytes, and IPFS and Ethereum use 32.
pub type Id<n> = [u8; n]

// Reads an identifier from a message. Returns none unless there are exactly n bytes.
pub fn id_from_bytes<n>(bytes: [u8]) -> Id<n>? {
  if bytes.size == n { arrays.filled_by<n, u8>(at => bytes[at]) } else { none }
}

// Counts the leading bits on which a and b agree.
pub fn shared_bits<n>(a: Id<n>, b: Id<n>) -> Size { bits.shared(a, b) }

// Whether a's exclusive-or distance to the target is less than b's. Only equal identifiers tie.
pub fn is_closer<n>(a: Id<n>, b: Id<n>, target: Id<n>) -> Bool { bits.is_closer(a, b, target) }
