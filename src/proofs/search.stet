// The invariants and lemmas behind search.stet's claims.
part of search

spec fn Search.is_valid(self, edges: [List<Size>], starts: [Size]) -> Bool {
  @is_seen.size == edges.size
    and @followed.size == edges.size
    and @places.size == edges.size
    // The path has each node that's seen and not placed, once, and each reaches those after it.
    and (every node in @path {
      node < edges.size and @is_seen[node] and @places[node] is none
    })
    and (every node in 0..edges.size {
      if @is_seen[node] and @places[node] is none { @path.has(node) }
    })
    and (every at in 0..@path.size {
      every above in 0..at {
        @path[above] != @path[at] and reaches(edges, @path[above], @path[at])
      }
    })
    and (every node in 0..edges.size {
      if @is_seen[node] {
        any start in starts { reaches(edges, start, node) }
      }
    })
    and (every node, targets in edges {
      every at, target in targets {
        if at < @followed[node] { has(@is_seen, target) }
      }
    })
    and every node, found in @places {
      if found is some(place) {
        @is_seen[node]
          and place < @placed
          and @followed[node] >= edges[node].size
          and (is_on_cycle(edges, node) or is_placed_last(@places, edges, node, place))
      }
    }
}

// Once a node's edges have been followed, all that it reaches is placed, unless it leads back to
// the path.
proof fn all_beneath_is_placed(search: Search, edges: [List<Size>], starts: [Size], node: Size) {
  require is_graph(edges), search.is_valid(edges, starts), search.path.last() == node
  require search.followed[node] >= edges[node].size
  claim is_on_cycle(edges, node) or is_placed_last(search.places, edges, node, search.placed)

  if not is_on_cycle(edges, node) {
    done = range_list(0, edges.size).map(other => {
      reaches(edges, node, other) and (other == node or search.places[other] is not none)
    })

    prove every from, targets in edges {
      every target in targets {
        if has(done, from) { has(done, target) }
      }
    }
  }
}
