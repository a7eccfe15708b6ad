// A node meets a thousand peers. Then a third of them leave, and it meets a thousand more.
import codec
import kbuckets { Contact, Limits, Table }
import sha256

type Peer = Contact<32, Text>
type Peers = Table<32, Text>

// Stands in for a real network, where a ping is a request with a time limit, whose reply has to
// come from the peer's identifier. Nobody here lies about theirs.
type Network { online: Set<Text> = Set() }

fn Network.join(edit self, address: Str) -> Peer {
  @online.add(address)
  Peer { id: sha256.sha256(address), address }
}

fn Network.ping(self, peer: Peer) -> Bool { @online.has(peer.address) }

// Reports a peer, and checks whichever contact the table names.
fn meet(edit table: Peers, peer: Peer, network: Network) {
  match table.seen(peer) {
    :waiting(contact) | :conflict(contact) => check(edit table, contact, network)
    :added | :replaced(_) | :known | :own_id => {}
  }
}

fn check(edit table: Peers, contact: Peer, network: Network) {
  while not network.ping(contact) {
    if table.failed(contact) is not :retry { return }
  }

  table.answered(contact)
}

fn main() {
  var network = Network {}, table = Peers.new(sha256.sha256("me"), Limits { bucket_size: 8 })
  for number in 0..1000 { meet(edit table, network.join("peer{number}"), network) }
  first_contacts = table.contacts()

  for number in 0..1000 by 3 { network.online.swap_remove("peer{number}") }
  for number in 1000..2000 { meet(edit table, network.join("peer{number}"), network) }

  Console.print("Shared bits  Stored (#) and waiting (.)")
  for i, bucket in table.buckets {
    label = if i == table.buckets.size - 1 { "{i} or more" } else { "{i}" }
    bar = "#".repeat(bucket.stored.size) + ".".repeat(bucket.waiting.size)
    Console.print("{label.pad_start(11)}  {bar}")
  }

  stayed = first_contacts.filter(peer => network.ping(peer))
  left = first_contacts.filter(peer => not network.ping(peer))
  Console.print("\nOf the first {first_contacts.size} contacts:")
  Console.print("  {stayed.size} stayed online, and {count_stored(table, stayed)} are still stored")
  Console.print("  {left.size} left, and {count_stored(table, left)} are still stored")

  target = sha256.sha256("a file")
  Console.print("\nNearest to {codec.hex(target[..4])}:")
  for peer in table.nearest(target, 3) {
    Console.print("  {codec.hex(peer.id[..4])} at {peer.address}")
  }
}

fn count_stored(table: Peers, peers: [Peer]) -> Int { peers.count(peer => table.has(peer.id)) }
