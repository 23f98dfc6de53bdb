// A depth-first search of a graph, in which `edges[node]` lists the nodes that `node` leads to.
// The graph library has one too, but doesn't claim anything about its order.

part proofs/search

pub spec fn has(set: [Bool], node: Int) -> Bool { 0 <= node < set.size and set[node] }

pub spec fn is_graph(edges: [List<Size>]) -> Bool {
  every targets in edges {
    every target in targets { target < edges.size }
  }
}

// No edge leads out of the set.
pub spec fn is_sealed(set: [Bool], edges: [List<Size>]) -> Bool {
  every node, targets in edges {
    if has(set, node) {
      every target in targets { has(set, target) }
    }
  }
}

// The two are the same, or there's a path from one to the other.
pub spec fn reaches(edges: [List<Size>], from: Int, to: Int) -> Bool {
  every set: List<Bool> {
    if is_sealed(set, edges) and has(set, from) { has(set, to) }
  }
}

// There's a path from `top` to the node, and none back.
pub spec fn is_above(edges: [List<Size>], top: Int, node: Int) -> Bool {
  reaches(edges, top, node) and not reaches(edges, node, top)
}

// Returns a place for each node, which is lower than those of the nodes above it. This is
// Kosaraju's order: the first search finds starts from which the second takes a cycle at a time.
pub fn deepest_first(edges: [List<Size>]) -> List<Size> {
  proved require is_graph(edges)
  claim result.size == edges.size
  claim every top in 0..edges.size {
    every node in 0..edges.size {
      if is_above(edges, top, node) { result[node] < result[top] }
    }
  }

  nodes = List.filled_by(edges.size, node => Size(node))
  backward = turned_around(edges)
  backward_places = postorder(backward, nodes.reversed())
  starts = nodes.sorted_by(node => -place_of(backward_places, node))
  places = postorder(edges, starts)

  proof paths_turn_around(edges, backward)
  prove every top in 0..edges.size {
    every node in 0..edges.size {
      if is_above(edges, top, node) { is_before(places, node, top) }
    }
  } by {
    lower_is_reached_first(edges, backward, backward_places, starts, places, top, node)
  }

  nodes.map(node => place_of(places, node))
}

fn place_of(places: [Size?], node: Size) -> Size {
  places[node] else panic("every node is a start")
}

fn turned_around(edges: [List<Size>]) -> List<List<Size>> {
  proved require is_graph(edges)
  claim is_turned_around(edges, result)

  var sources = List.filled(edges.size, List<Size>())
  for node, targets in edges {
    for at, target in targets {
      invariant every to, listed in sources {
        every from in 0..edges.size {
          listed.has(from)
            == if from == node {
              targets[..at].has(to)
            } else {
              from < node and edges[from].has(to)
            }
        }
      }

      sources[target].push(node)
    }
  }

  sources
}

pub spec fn is_reached(edges: [List<Size>], starts: [Size], node: Int) -> Bool {
  any start in starts { reaches(edges, start, node) }
}

// The node has a place, and the other has a later one or none.
pub spec fn is_before(places: [Size?], node: Int, other: Int) -> Bool {
  0 <= node < places.size
    and 0 <= other < places.size
    and places[node] is some(place)
    and (places[other] else place + 1) > place
}

// What these starts reach is placed before anything else.
pub spec fn goes_first(places: [Size?], edges: [List<Size>], starts: [Size]) -> Bool {
  every node in 0..edges.size {
    every other in 0..edges.size {
      if is_reached(edges, starts, node) and not is_reached(edges, starts, other) {
        is_before(places, node, other)
      }
    }
  }
}

// Whatever is above a placed node reaches one that's placed later, or never.
pub spec fn is_outlasted_from_above(places: [Size?], edges: [List<Size>]) -> Bool {
  every node, place in places {
    every top in 0..edges.size {
      if place is not none and is_above(edges, top, node) {
        any other in 0..edges.size {
          reaches(edges, top, other) and is_before(places, node, other)
        }
      }
    }
  }
}

// Returns each node's place in postorder, or none if no start reaches it.
pub fn postorder(edges: [List<Size>], starts: [Size]) -> List<Size?> {
  proved require is_graph(edges) and every start in starts { start < edges.size }
  claim result.size == edges.size
  claim every node, place in result { (place is not none) == is_reached(edges, starts, node) }
  claim every count in 0..=starts.size { goes_first(result, edges, starts[..count]) }
  claim is_outlasted_from_above(result, edges)

  var search = Search {
    is_seen: List.filled(edges.size, false),
    followed: List.filled(edges.size, 0),
    path: [],
    places: List<Size?>.filled(edges.size, none),
    placed: 0,
  }

  for at, start in starts {
    // Each start's search ends before the next begins, so all that it reaches is placed by then.
    invariant search.is_valid(edges, starts[..at]) and search.path.is_empty()
    invariant every done in starts[..at] { search.is_seen[done] }
    invariant every count in 0..=at { goes_first(search.places, edges, starts[..count]) }

    spec earlier = search
    if not search.is_seen[start] { search.enter(edges, starts[..at + 1], start) }
    while not search.path.is_empty() {
      // What the earlier starts reach keeps its places, so it still goes first.
      invariant search.is_valid(edges, starts[..at + 1]) and search.carries_on(earlier)

      search.advance(edges, starts[..at + 1])
    }

    proof all_reached_is_placed(search, edges, starts[..at + 1])
  }

  search.places
}

type Search {
  is_seen: List<Bool>,
  followed: List<Size>,  // How many of each node's edges have been followed.
  path: List<Size>,      // The nodes that have been seen and have no place yet.
  places: List<Size?>,
  placed: Size,
}

fn Search.enter(edit self, edges: [List<Size>], starts: [Size], node: Size) {
  proved require @is_valid(edges, starts) and node < edges.size and not @is_seen[node]
  proved require any start in starts { reaches(edges, start, node) }
  proved require every above in @path { reaches(edges, above, node) }
  claim @is_valid(edges, starts)
  claim @is_seen == (old @is_seen).with_item_at(node, true)
  claim @followed == old @followed and @places == old @places and @placed == old @placed

  proof unseen_is_reached_by_the_path(self, edges, starts, node)
  @is_seen[node] = true
  @path.push(node)
}

// Follows the next edge from the end of the path, or places that node if it has no more.
fn Search.advance(edit self, edges: [List<Size>], starts: [Size]) {
  proved require is_graph(edges) and @is_valid(edges, starts) and not @path.is_empty()
  claim @is_valid(edges, starts) and @carries_on(old self)
  claim every node in 0..edges.size {
    if (old @is_seen)[node] { @is_seen[node] }
  }

  node = @path[@path.size - 1]
  if edges[node].get(@followed[node]) is some(target) {
    if not @is_seen[target] { @enter(edges, starts, target) }
    @followed[node] += 1
  } else {
    @places[node] = @placed
    @placed += 1
    @path.truncate(@path.size - 1)
  }
}
