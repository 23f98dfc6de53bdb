// A depth-first search of a graph, in which `edges[node]` lists the nodes that `node` leads to.
// The graph library has one too, but doesn't claim anything about its order.

part proofs/search

pub spec fn has(set: [Bool], node: Int) -> Bool { 0 <= node < set.size and set[node] }

pub spec fn is_graph(edges: [List<Size>]) -> Bool {
  every targets in edges {
    every target in targets { target < edges.size }
  }
}

// No edge leads out of the set.
pub spec fn is_sealed(set: [Bool], edges: [List<Size>]) -> Bool {
  every node, targets in edges {
    if has(set, node) {
      every target in targets { has(set, target) }
    }
  }
}

// The two are the same, or there's a path from one to the other.
pub spec fn reaches(edges: [List<Size>], from: Int, to: Int) -> Bool {
  every set: List<Bool> {
    if is_sealed(set, edges) and has(set, from) { has(set, to) }
  }
}

// An edge from a node to itself doesn't count.
pub spec fn is_on_cycle(edges: [List<Size>], node: Int) -> Bool {
  any other in 0..edges.size {
    other != node and reaches(edges, node, other) and reaches(edges, other, node)
  }
}

// Every other node that this one reaches has a lower place.
pub spec fn is_placed_last(places: [Size?], edges: [List<Size>], node: Int, place: Int) -> Bool {
  every other, found in places {
    if other != node and reaches(edges, node, other) { found is some(lower) and lower < place }
  }
}

// Returns each node's place in postorder, or none if no start reaches it.
pub fn postorder(edges: [List<Size>], starts: [Size]) -> List<Size?> {
  proved require is_graph(edges) and every start in starts { start < edges.size }
  claim result.size == edges.size
  claim every node, place in result {
    (place is not none) == any start in starts { reaches(edges, start, node) }
  }

  claim every node, found in result {
    if found is some(place) and not is_on_cycle(edges, node) {
      is_placed_last(result, edges, node, place)
    }
  }

  var search = Search {
    is_seen: List.filled(edges.size, false),
    followed: List.filled(edges.size, 0),
    path: [],
    places: List<Size?>.filled(edges.size, none),
    placed: 0,
  }

  for at, start in starts {
    invariant search.is_valid(edges, starts) and search.path.is_empty()
    invariant every done in starts[..at] { search.is_seen[done] }

    if not search.is_seen[start] { search.enter(edges, starts, start) }
    while not search.path.is_empty() {
      invariant search.is_valid(edges, starts)

      search.advance(edges, starts)
    }
  }

  // No edge leads out of what's been seen, so nothing that can be reached was missed.
  prove is_sealed(search.is_seen, edges)
  search.places
}

type Search {
  is_seen: List<Bool>,
  followed: List<Size>,  // How many of each node's edges have been followed.
  path: List<Size>,      // The nodes that have been seen and have no place yet.
  places: List<Size?>,
  placed: Size,
}

fn Search.enter(edit self, edges: [List<Size>], starts: [Size], node: Size) {
  proved require @is_valid(edges, starts) and node < edges.size and not @is_seen[node]
  proved require any start in starts { reaches(edges, start, node) }
  proved require every above in @path { reaches(edges, above, node) }
  claim @is_valid(edges, starts)
  claim @is_seen == (old @is_seen).with_item_at(node, true)
  claim @followed == old @followed

  @is_seen[node] = true
  @path.push(node)
}

// Follows the next edge from the end of the path, or places that node if it has no more.
fn Search.advance(edit self, edges: [List<Size>], starts: [Size]) {
  proved require is_graph(edges) and @is_valid(edges, starts) and not @path.is_empty()
  claim @is_valid(edges, starts)
  claim every node in 0..edges.size {
    if (old @is_seen)[node] { @is_seen[node] }
  }

  node = @path[@path.size - 1]
  if edges[node].get(@followed[node]) is some(target) {
    if not @is_seen[target] { @enter(edges, starts, target) }
    @followed[node] += 1
  } else {
    proof all_beneath_is_placed(self, edges, starts, node)
    @places[node] = @placed
    @placed += 1
    @path.truncate(@path.size - 1)
  }
}
