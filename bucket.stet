// One bucket, and the rules for who gets a place in it. The table decides which bucket a contact
// belongs to.

import ./bits

pub data Contact<n, Address: Owned + Copy + Equal> { id: [u8; n], address: Address }

pub type Positive = Int where it >= 1

pub data Limits {
  // The most contacts that a bucket stores. This is Kademlia's k.
  bucket_size: Positive = 20,
  // The most newcomers that wait for a place in a bucket.
  waiting_size: Positive = 5,
}

// What became of a contact that was seen.
pub type Placement<n, Address: Owned + Copy + Equal> =
  // It's now stored, in a free place.
  | added
  // It was stored already.
  | known
  // Its bucket is full, so it's on the waiting list. Check the stored contact that this names.
  | waiting(Contact<n, Address>)
  // Its identifier is stored at another address, so it was ignored. Check that contact.
  | conflict(Contact<n, Address>)
  // It has the table's own identifier, so it was ignored.
  | own_id

pub data Entry<n, Address: Owned + Copy + Equal> { contact: Contact<n, Address> }

pub type Bucket<n, Address: Owned + Copy + Equal> {
  pub readonly stored: List<Entry<n, Address>>,
  // The newcomer that was reported longest ago is first.
  pub readonly waiting: List<Contact<n, Address>>,
}

pub fn Bucket.new() -> Bucket<n, Address> { Bucket { stored: [], waiting: [] } }

internal fn Bucket.position(self, id: [u8; n]) -> Int? {
  @stored.find_where(entry => entry.contact.id == id)
}

internal fn Bucket.offer(
  edit self,
  contact: Contact<n, Address>,
  limits: Limits,
) -> Placement<n, Address> {
  if @position(contact.id) is some(at) {
    holder = @stored[at].contact
    return if holder == contact { :known } else { :conflict(holder) }
  }

  if @stored.size < limits.bucket_size {
    @stored.push(Entry { contact })
    return :added
  }

  @keep_waiting(contact, limits)
  :waiting(@stored[0].contact)
}

fn Bucket.keep_waiting(edit self, contact: Contact<n, Address>, limits: Limits) {
  @waiting.retain(other => other.id != contact.id)
  if @waiting.size >= limits.waiting_size { @waiting.remove(0) }
  @waiting.push(contact)
}

// Moves the contacts that share more than `depth` bits with own_id to a new bucket, in order.
// Nobody waits at a bucket that can split, so there's no waiting list to divide.
internal fn Bucket.split_off(edit self, own_id: [u8; n], depth: Int) -> Bucket<n, Address> {
  nearer = @stored.filter(entry => bits.shared(own_id, entry.contact.id) > depth)
  @stored.retain(entry => bits.shared(own_id, entry.contact.id) <= depth)
  Bucket { stored: nearer, waiting: [] }
}
