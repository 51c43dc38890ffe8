// Why the root of a tournament tree is the earliest of its leaves.
part of agenda

spec fn holds_winner(nodes: [Event], node: Int) -> Bool {
  nodes.get(2 * node) is some(left)
    and nodes.get(2 * node + 1) is some(right)
    and nodes.get(node) == if is_no_later(left, right) { left } else { right }
}

proof fn root_is_earliest(nodes: [Event], node: Int) {
  require 1 <= node < nodes.size and nodes.size % 2 == 0
  require every parent in 1..nodes.size / 2 { holds_winner(nodes, parent) }
  claim is_no_later(nodes[1], nodes[node])

  if node > 1 { root_is_earliest(nodes, node / 2) }
}

proof fn comes_from_a_leaf(nodes: [Event], node: Int) {
  require 1 <= node < nodes.size and nodes.size % 2 == 0
  require every parent in 1..nodes.size / 2 { holds_winner(nodes, parent) }
  decreases nodes.size - node
  claim any leaf in nodes.size / 2..nodes.size { nodes[leaf] == nodes[node] }

  if node < nodes.size / 2 {
    comes_from_a_leaf(nodes, 2 * node)
    comes_from_a_leaf(nodes, 2 * node + 1)
  }
}
