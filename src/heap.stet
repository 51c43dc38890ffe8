// One server's heap: a bump allocator and Cheney's copying collector.
//
// Only an object's header is stored, with its size and its one pointer, since nothing ever reads
// the rest. So a heap of many gigabytes costs no more to simulate than a small one.

import ./units { Bytes }

// A position in a space's list of headers.
type Address = Size

type Header =
  | object(bytes: Bytes, points_to: Address)
  | moved(to: Address)  // Left behind by the collector, so that a shared object is copied once.

// The data that a server keeps for its whole life is one object, which is always copied first. A
// request's objects are a chain from its newest, and every chain ends here.
const resident_address: Address = 0

pub type CopyingHeap {
  pub readonly capacity: Bytes,
  pub readonly used: Bytes,
  space: List<Header>,
  reserve: List<Header> = [],  // Empty between collections, and kept for its memory.
  roots: List<Address> = [],
} where used <= capacity

pub fn CopyingHeap.new(capacity: Bytes, resident: Bytes) -> CopyingHeap {
  require resident <= capacity

  CopyingHeap { capacity, used: resident, space: [:object(resident, resident_address)] }
}

pub fn CopyingHeap.free(self) -> Bytes { @capacity - @used }

// Roots are numbered from 0, in the order that they're added.
pub fn CopyingHeap.add_root(edit self) { @roots.push(resident_address) }

// Adds an object to those that the root keeps alive. Returns false if there's no room for it.
pub fn CopyingHeap.allocate(edit self, root: Size, bytes: Bytes) -> Bool {
  claim result == (old @used + bytes <= @capacity)
  claim @used == old @used + if result { bytes } else { 0 }

  if bytes > @free() { return false }
  @space.push(:object(bytes, @roots[root]))
  @roots[root] = @space.size - 1
  @used += bytes
  true
}

// Lets the root's objects die. Their room only comes back at the next collection.
pub fn CopyingHeap.clear_root(edit self, root: Size) { @roots[root] = resident_address }

// Copies everything that's reachable to the other space, and returns how many bytes that was.
pub fn CopyingHeap.collect(edit self) -> Bytes {
  _ = evacuate(resident_address, edit @space, edit @reserve)
  for edit root in @roots { root = evacuate(root, edit @space, edit @reserve) }

  // The copies past `scanned` still point into the old space, and serve as the work queue.
  var scanned = 0, copied = 0
  while scanned < @reserve.size {
    :object(bytes, points_to) = @reserve[scanned] else panic("only the old space has moved objects")
    new_address = evacuate(points_to, edit @space, edit @reserve)
    @reserve[scanned] = :object(bytes, new_address)
    copied += bytes
    scanned += 1
  }

  swap(edit @space, edit @reserve)
  @reserve.clear()
  @used = copied
  copied
}

// Returns the object's address in the new space, and copies it there if nothing has yet.
fn evacuate(address: Address, edit from: [Header], edit to: List<Header>) -> Address {
  header = from[address]
  if header is :moved(new_address) { return new_address }
  to.push(header)
  from[address] = :moved(to.size - 1)
  to.size - 1
}
