import graph { Graph }

const node_count = 6
type Node = Size where it < node_count

test "a node comes after those that it leads to, and a cycle ends where it began" {
  expect postorder([[1, 2], [2], [], [0]], [0]) == [some(2), some(1), some(0), none]
  expect postorder([[1], [0]], [1, 0]) == [some(0), some(1)]
}

test "the order is the graph library's" (arrows: List<(Node, Node)>, starts: List<Node>) {
  var edges = List.filled(node_count, List<Size>())
  for (from, to) in arrows { edges[from].push(to) }

  library = Graph.of_lists(edges.map(targets => targets.map(to => Int(to))))
  order = library.postorder(starts.map(start => Int(start)))
  for node, place in postorder(edges, starts.map(start => Size(start))) {
    expect place == order.find(u32(node))
  }
}

test "a whole cycle comes after all that it leads to" {
  // A search from 0 would place 1 before it had seen 2.
  places = deepest_first([[1, 2], [0], []])
  expect places[2] == 0
}
