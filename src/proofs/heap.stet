// The terms in which the collector is proved. Each object has a label that only proofs see, and
// that moves with it, so no proof has to follow pointers.
part of heap

// Which root an object was allocated for, and the sizes of the objects in its chain, from the
// oldest to itself. The resident data has no root, and its chain is empty.
spec data Label { root: Int, chain: List<Bytes> }

const no_root = -1

// What collections have freed in place since the last move, so that its headers are still there.
spec data Freed { bytes: Int }

spec fn chain_bytes(label: Label) -> Int { label.chain.sum() }

spec fn size_of(header: Header) -> Int {
  if header is :object(bytes, _) { bytes } else { 0 }
}

// The chain that starts at this address is the root's own, and has objects of these sizes.
spec fn leads_to(labels: [Label], address: Int, root: Int, chain: [Bytes]) -> Bool {
  0 <= address < labels.size
    and labels[address].chain == chain
    and (address == resident_address or labels[address].root == root)
}

// Each root that isn't none is listed once, and no other is.
spec fn lists_active(listed: [Size], roots: [Address?]) -> Bool {
  (every root in listed { root < roots.size })
    and every root, address in roots { listed.count_of(root) == Int(address is not none) }
}

// The object adds itself to the chain that it points to.
spec fn is_link(header: Header, label: Label, labels: [Label]) -> Bool {
  header is :object(bytes, points_to)
    and points_to < labels.size
    and label.chain == labels[points_to].chain + [bytes]
    and (points_to == resident_address or labels[points_to].root == label.root)
}

spec fn is_labeled(space: [Header], labels: [Label], resident: Bytes) -> Bool {
  labels.size == space.size
    and space.size >= 1
    and space[resident_address] == :object(resident, resident_address)
    and labels[resident_address] == Label { root: no_root, chain: [] }
    and every address in 1..space.size { is_link(space[address], labels[address], labels) }
}

// For each object in the new space, where it was in the old one, and its label.
spec data Copies { origins: List<Address>, labels: List<Label> }

// Only the resident data is shared, so any other object that a collection reaches is new to it.
spec fn Copies.with_copy_of(self, address: Address, old_labels: [Label]) -> Copies {
  if address == resident_address or address >= old_labels.size { return self }
  Copies { origins: @origins + [address], labels: @labels + [old_labels[address]] }
}

// A collection is under way. `was` is the old space as it was at the start.
spec fn is_copying(
  was: [Header],
  old_labels: [Label],
  from: [Header],
  to: [Header],
  copies: Copies,
  scanned: Int,
) -> Bool {
  Copies { origins, labels } = copies
  from.size == was.size == old_labels.size
    and to.size == origins.size == labels.size
    and to.size >= 1
    and 0 <= scanned <= to.size
    and from[resident_address] == :moved(resident_address)
    and to[resident_address] == was[resident_address]
    and (every at, origin in origins {
      origin < was.size and labels[at] == old_labels[origin] and (at == 0) == (origin == 0)
    })
    and (every address, header in from {
      if header is :moved(at) { origins.get(at) == address } else { header == was[address] }
    })
    and (every at in 1..scanned { is_link(to[at], labels[at], labels) })
    and (every at in scanned..to.size { to[at] == was[origins[at]] })
    and follows_chains(labels, scanned)
}

// Each chain is copied from its newest object down, and only its latest copy is yet to be scanned.
// That's why the object which a scan finds hasn't been copied before.
spec fn follows_chains(labels: [Label], scanned: Int) -> Bool {
  every later in 0..labels.size {
    every earlier in 0..later {
      if labels[earlier].root == labels[later].root {
        earlier < scanned and labels[earlier].chain.size > labels[later].chain.size
      }
    }
  }
}
