test "a collection copies the resident data once, and whatever the roots still hold" {
  var heap = CopyingHeap.new(1000, 100)
  for _ in 0..3 { heap.add_root() }
  expect heap.allocate(0, 200) and heap.allocate(1, 300) and heap.allocate(0, 400)
  expect heap.free() == 0 and not heap.allocate(2, 1)

  heap.clear_root(1)
  expect heap.free() == 0
  expect heap.collect() == 700 and heap.free() == 300

  heap.clear_root(0)
  expect heap.collect() == 100 and heap.space.size == 1
}

type Root = Int where 0 <= it < 3
type Operation = allocate(Root, u8) | clear(Root) | collect

test "a heap agrees with a count of each root's bytes" (resident: u8, operations: List<Operation>) {
  var heap = CopyingHeap.new(600, resident), held = [0; 3], objects = [0; 3]
  var used = Int(resident)
  for _ in 0..3 { heap.add_root() }

  for operation in operations {
    match operation {
      :allocate(root, bytes) => {
        fits = used + bytes <= 600
        expect heap.allocate(root, bytes) == fits
        if fits {
          held[root] += bytes
          objects[root] += 1
          used += bytes
        }
      }
      :clear(root) => {
        heap.clear_root(root)
        held[root] = 0
        objects[root] = 0
      }
      :collect => {
        used = held.sum() + resident
        expect heap.collect() == used

        // However long the dead headers are left, they're never the most of them.
        expect heap.space.size <= 2 * objects.sum() + 1
      }
    }

    expect heap.used == used
  }
}
