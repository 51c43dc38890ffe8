// One server's heap: a bump allocator and Cheney's copying collector.
//
// Only an object's header is stored, with its size and its one pointer, since nothing ever reads
// the rest. So a heap of many gigabytes costs no more to simulate than a small one.
//
// A tight heap can collect again and again with thousands of objects alive, and free only a few. So
// a collection only moves the headers once half of them are dead, and until then just frees the
// dead objects' bytes. That way, all the collections together cost no more than the allocations.

import ./units { Bytes }

part proofs/heap

// A position in a space's list of headers.
type Address = Size

type Header =
  | object(bytes: Bytes, points_to: Address)
  | moved(to: Address)  // Left behind by the collector, so that a shared object is copied once.

// The data that a server keeps for its whole life is one object, which is always copied first. A
// request's objects are a chain from its newest, and every chain ends here.
const resident_address: Address = 0

// What's in a root's chain. Following the pointers to find that out would miss the cache.
type Tally { objects: Size = 0, bytes: Bytes = 0 }

pub type CopyingHeap {
  pub readonly capacity: Bytes,
  pub readonly used: Bytes,
  space: List<Header>,
  reserve: List<Header> = [],  // Empty between collections, and kept for its memory.
  // A root is none until something is allocated for it, and again once a move finds it empty.
  roots: List<Address?> = [],
  // The roots that aren't none. A collection only visits these, since there may be far more others.
  active_roots: List<Size> = [],
  tallies: List<Tally> = [],  // One for each root.
  live: Bytes,                // The part of `used` that a collection would copy.
  dead_headers: Size = 0,
  pub readonly resident: ProofOnly<Bytes>,
  // For each root, the sizes of the objects that were allocated for it since it was last cleared.
  pub readonly in_use: ProofOnly<List<List<Bytes>>> = proof_only([]),
  labels: ProofOnly<List<Label>>,
  freed: ProofOnly<Freed> = proof_only(Freed { bytes: 0 }),
} where used <= capacity
  // An object takes up room until a collection frees it.
  claim @used == @space.sum(size_of) - @freed.bytes and @freed.bytes >= 0
  claim @live <= @used and @reserve.is_empty()
  // Following the pointers from a root finds just the objects that it has in use.
  claim is_labeled(@space, @labels, @resident)
  claim @roots.size == @in_use.size == @tallies.size
  claim every root, address in @roots {
    leads_to(@labels, address else resident_address, root, @in_use[root])
  }
  claim lists_active(@active_roots, @roots)
  claim every root, tally in @tallies { tally.bytes == @in_use[root].sum() }
  claim @live == @resident + @in_use.sum(sizes => sizes.sum())

pub fn CopyingHeap.new(capacity: Bytes, resident: Bytes) -> CopyingHeap {
  require resident <= capacity
  claim result.capacity == capacity and result.resident == resident and result.used == resident
  claim result.in_use == []

  CopyingHeap {
    capacity,
    used: resident,
    live: resident,
    space: [:object(resident, resident_address)],
    resident: proof_only(resident),
    labels: proof_only([Label { root: no_root, chain: [] }]),
  }
}

pub fn CopyingHeap.free(self) -> Bytes { @capacity - @used }

// Roots are numbered from 0, in the order that they're added.
pub fn CopyingHeap.add_root(edit self) {
  claim @in_use == old @in_use + [[]] and @used == old @used

  @roots.push(none)
  @tallies.push(Tally {})
  @in_use = proof_only(@in_use + [[]])
}

// Adds an object to those that the root keeps alive. Returns false if there's no room for it.
pub fn CopyingHeap.allocate(edit self, root: Size, bytes: Bytes) -> Bool {
  claim result == (old @used + bytes <= @capacity)
  claim @used == old @used + if result { bytes } else { 0 }
  claim @in_use
    == if result {
      (old @in_use).with_item_at(root, (old @in_use)[root] + [bytes])
    } else {
      old @in_use
    }

  if bytes > @free() { return false }
  if @roots[root] is none { @active_roots.push(root) }
  @space.push(:object(bytes, @roots[root] else resident_address))
  @roots[root] = @space.size - 1
  @used += bytes
  @live += bytes
  @tallies[root].objects += 1
  @tallies[root].bytes += bytes
  @in_use = proof_only(@in_use.with_item_at(root, @in_use[root] + [bytes]))
  @labels = proof_only(@labels + [Label { root, chain: @in_use[root] }])
  true
}

// Lets the root's objects die. Their room only comes back at the next collection.
pub fn CopyingHeap.clear_root(edit self, root: Size) {
  claim @in_use == (old @in_use).with_item_at(root, []) and @used == old @used

  chain = replace(edit @tallies[root], Tally {})
  @live -= chain.bytes
  @dead_headers += chain.objects
  if @roots[root] is not none { @roots[root] = resident_address }
  @in_use = proof_only(@in_use.with_item_at(root, []))
}

// Frees the dead objects' bytes, and returns how many bytes a real collector would have copied.
pub fn CopyingHeap.collect(edit self) -> Bytes {
  // What's copied is the resident data and the objects in use, once each, and nothing else.
  claim result == @resident + @in_use.sum(sizes => sizes.sum()) and @used == result
  claim @in_use == old @in_use
  claim terminates

  if 2 * @dead_headers < @space.size { @free_in_place() } else { @move_live_headers() }
  @used
}

// Leaves the dead objects' headers for a later move.
fn CopyingHeap.free_in_place(edit self) {
  @freed = proof_only(Freed { bytes: @freed.bytes + @used - @live })
  @used = @live
}

// Cheney's algorithm, which copies all that's reachable to the other space.
fn CopyingHeap.move_live_headers(edit self) {
  claim @used == @live and @in_use == old @in_use
  claim terminates

  @retire_empty_roots()
  spec was = @space
  spec var left = @in_use  // What the roots that are yet to be moved have in use.
  spec var is_moved = @roots.map(_ => false)
  spec old_roots = @roots
  spec var copies = Copies { origins: [resident_address], labels: [@labels[resident_address]] }

  _ = evacuate(resident_address, edit @space, edit @reserve)
  for index, root in @active_roots {
    invariant is_copying(was, @labels, @space, @reserve, copies, 0)
    invariant @roots.size == old_roots.size == left.size == is_moved.size
    invariant every label in copies.labels {
      label.root == no_root or (0 <= label.root < is_moved.size and is_moved[label.root])
    }

    invariant every other, moved in is_moved { moved == @active_roots[..index].has(other) }
    invariant every other, address in @roots {
      if is_moved[other] {
        address is some(to) and leads_to(copies.labels, to, other, @in_use[other])
      } else {
        address == old_roots[other]
      }
    }

    invariant every other, sizes in left {
      sizes == if is_moved[other] { [] } else { @in_use[other] }
    }

    invariant copies.labels.sum(chain_bytes) + left.sum(sizes => sizes.sum())
      == @in_use.sum(sizes => sizes.sum())

    // This root hasn't been moved yet,
    prove @active_roots == @active_roots[..index] + [root] + @active_roots[index + 1..]

    // since it's only listed once.
    prove @active_roots.count_of(root) == 1
    prove @active_roots[..index].count_of(root) == 0
    prove not is_moved[root]

    spec is_moved = is_moved.with_item_at(root, true)
    address = @roots[root] else panic("an active root has an address")
    spec copies = copies.with_copy_of(address, @labels)
    spec left = left.with_item_at(root, [])
    @roots[root] = evacuate(address, edit @space, edit @reserve)
  }

  // The copies past `scanned` still point into the old space, and serve as the work queue.
  var scanned = 0, copied = 0
  while scanned < @reserve.size {
    invariant is_copying(was, @labels, @space, @reserve, copies, scanned)

    // The roots were all moved above, and stay as they are.
    invariant every root, address in @roots {
      leads_to(copies.labels, address else resident_address, root, @in_use[root])
    }

    // What's been scanned, and the chains that hang from the queue, are all that's in use.
    invariant copied == @reserve[..scanned].sum(size_of)
    invariant copied + copies.labels[scanned..].sum(chain_bytes)
      == @in_use.sum(sizes => sizes.sum()) + if scanned > 0 { @resident } else { 0 }
    decreases @space.count(header => header is :object(_, _)) + @reserve.size - scanned

    :object(bytes, points_to) = @reserve[scanned] else panic("only the old space has moved objects")
    spec pending = copies.labels[scanned..]
    spec copies = copies.with_copy_of(points_to, @labels)
    prove copies.labels[scanned + 1..]
      == pending[1..] + if points_to == resident_address { [] } else { [@labels[points_to]] }
    prove chain_bytes(pending[0])
      == if scanned > 0 { chain_bytes(@labels[points_to]) + bytes } else { 0 }
    new_address = evacuate(points_to, edit @space, edit @reserve)
    @reserve[scanned] = :object(bytes, new_address)
    copied += bytes
    scanned += 1
  }

  swap(edit @space, edit @reserve)
  @reserve.clear()
  @labels = proof_only(copies.labels)
  @used = copied
  @dead_headers = 0
  @freed = proof_only(Freed { bytes: 0 })
}

fn CopyingHeap.retire_empty_roots(edit self) {
  claim identical(self, CopyingHeap { ..old self, roots: @roots, active_roots: @active_roots })

  for root in @active_roots {
    if @roots[root] == resident_address { @roots[root] = none }
  }

  @active_roots.retain(root => @roots[root] is not none)
}

// Returns the object's address in the new space, and copies it there if nothing has yet.
fn evacuate(address: Address, edit from: [Header], edit to: List<Header>) -> Address {
  header = from[address]
  if header is :moved(new_address) { return new_address }
  to.push(header)
  from[address] = :moved(to.size - 1)
  to.size - 1
}
