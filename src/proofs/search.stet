// The invariants and lemmas behind search.stet's claims.
part of search

spec fn Search.is_valid(self, edges: [List<Size>], starts: [Size]) -> Bool {
  @is_seen.size == edges.size
    and @followed.size == edges.size
    and @places.size == edges.size
    // The path has each node that's seen and not placed, once, and each reaches those after it.
    and (every node in @path {
      node < edges.size and @is_seen[node] and @places[node] is none
    })
    and (every node in 0..edges.size {
      if @is_seen[node] and @places[node] is none { @path.has(node) }
    })
    and (every at in 0..@path.size {
      every above in 0..at {
        @path[above] != @path[at] and reaches(edges, @path[above], @path[at])
      }
    })
    and (every node in 0..edges.size {
      if @is_seen[node] {
        any start in starts { reaches(edges, start, node) }
      }
    })
    and (every node, targets in edges {
      every at, target in targets {
        if at < @followed[node] { has(@is_seen, target) }
      }
    })
    // A placed node only leads back to the path by a cycle, or through an earlier part of it.
    and (every node, found in @places {
      every at, waiting in @path {
        if found is not none and is_above(edges, node, waiting) {
          at > 0 and reaches(edges, node, @path[at - 1])
        }
      }
    })
    and is_outlasted_from_above(@places, edges)
    and every node, found in @places {
      if found is some(place) {
        @is_seen[node] and place < @placed and @followed[node] >= edges[node].size
      }
    }
}

// No place has changed, and the new ones are later.
spec fn Search.carries_on(self, earlier: Search) -> Bool {
  @places.size == earlier.places.size
    and @placed >= earlier.placed
    and every node, found in @places {
      if earlier.places[node] is none {
        (found else @placed) >= earlier.placed
      } else {
        found == earlier.places[node]
      }
    }
}

proof fn all_reached_is_placed(search: Search, edges: [List<Size>], starts: [Size]) {
  require search.is_valid(edges, starts), search.path.is_empty()
  require every start in starts { has(search.is_seen, start) }
  claim every node, place in search.places {
    (place is not none) == is_reached(edges, starts, node)
  }

  // No edge leads out of what's been seen.
  prove is_sealed(search.is_seen, edges)
}

// The edges of placed nodes have been followed, so the only way on from them is by the path.
proof fn unseen_is_reached_by_the_path(
  search: Search,
  edges: [List<Size>],
  starts: [Size],
  unseen: Size,
) {
  require search.is_valid(edges, starts), unseen < edges.size, not search.is_seen[unseen]
  claim every node, found in search.places {
    if found is not none and reaches(edges, node, unseen) {
      search.path.size > 0 and reaches(edges, node, search.path[search.path.size - 1])
    }
  } by {
    only_the_path_leads_on(search, edges, starts, node, unseen)
  }
}

proof fn only_the_path_leads_on(
  search: Search,
  edges: [List<Size>],
  starts: [Size],
  node: Size,
  unseen: Size,
) {
  require search.is_valid(edges, starts), unseen < edges.size, not search.is_seen[unseen]
  require node < edges.size, search.places[node] is not none, reaches(edges, node, unseen)
  claim any waiting in search.path { reaches(edges, node, waiting) }

  if every waiting in search.path { not reaches(edges, node, waiting) } {
    done = range_list(0, edges.size).map(other => {
      reaches(edges, node, other) and search.places[other] is not none
    })

    prove every from, targets in edges {
      every target in targets {
        if has(done, from) { has(done, target) }
      }
    }
  }
}

spec fn is_turned_around(edges: [List<Size>], backward: [List<Size>]) -> Bool {
  is_graph(edges)
    and is_graph(backward)
    and backward.size == edges.size
    and every from in 0..edges.size {
      every to in 0..edges.size { backward[to].has(from) == edges[from].has(to) }
    }
}

proof fn paths_turn_around(edges: [List<Size>], backward: [List<Size>]) {
  require is_turned_around(edges, backward)
  claim every from in 0..edges.size {
    every to in 0..edges.size { reaches(edges, from, to) == reaches(backward, to, from) }
  } by {
    path_turns_around(edges, backward, from, to)
  }
}

proof fn path_turns_around(edges: [List<Size>], backward: [List<Size>], from: Int, to: Int) {
  require is_turned_around(edges, backward), 0 <= from < edges.size, 0 <= to < edges.size
  claim if reaches(edges, from, to) { reaches(backward, to, from) }

  leads_back = range_list(0, edges.size).map(node => reaches(backward, node, from))
  prove every node, targets in edges {
    every target in targets {
      if has(leads_back, node) { backward[target].has(node) and has(leads_back, target) }
    }
  }

  prove is_sealed(leads_back, edges) and has(leads_back, from)
}

// Kosaraju's argument. Take the first start that reaches `top`. Going backward, `node` is above it,
// and so reaches an earlier start. That start reaches `node`, and doesn't reach `top`.
proof fn lower_is_reached_first(
  edges: [List<Size>],
  backward: [List<Size>],
  backward_places: [Size?],
  starts: [Size],
  places: [Size?],
  top: Int,
  node: Int,
) {
  require is_turned_around(edges, backward), 0 <= top < edges.size, 0 <= node < edges.size
  require backward_places.size == edges.size, is_outlasted_from_above(backward_places, backward)
  require every place in backward_places { place is not none }
  require every start in starts { start < edges.size }
  require every each in 0..edges.size { starts.has(each) }
  require every at, start in starts {
    every earlier in 0..at { not is_before(backward_places, starts[earlier], start) }
  }

  require every count in 0..=starts.size { goes_first(places, edges, starts[..count]) }
  claim if is_above(edges, top, node) { is_before(places, node, top) }

  paths_turn_around(edges, backward)
  prove starts.has(top) and reaches(edges, top, top)
  if is_above(edges, top, node)
      and starts.find_where(start => reaches(edges, start, top)) is some(at) {
    prove is_above(edges, starts[at], node)

    // This is the earlier start.
    prove any other in 0..edges.size {
      reaches(edges, other, node) and is_before(backward_places, starts[at], other)
    }

    prove every other in 0..edges.size {
      if is_before(backward_places, starts[at], other) { starts[..at].has(other) }
    }

    prove is_reached(edges, starts[..at], node) and not is_reached(edges, starts[..at], top)
  }
}
