// Follows chains in which each page points to at most one other, and which may loop.
import graph { Graph }
import ./page { PageId }

// A chain ends at a page that points nowhere, or at the first page that it reaches on a loop.
pub data End { page: PageId, hops: Int, is_loop: Bool }

pub fn graph_of(next: [PageId?]) -> Graph {
  Graph.of(next, (links, target) => if target is some(id) { links.add(id) })
}

pub fn ends(next: [PageId?]) -> List<End> {
  links = graph_of(next)
  loops = links.cycles()
  var found =
    List.filled_by(next.size, id => End { page: id, hops: 0, is_loop: loops[id] is not none })

  // In this order, a page that isn't on a loop comes after the one that it points to.
  for id in links.postorder(List.filled_by(next.size, id => id)) {
    if loops[id] is none and next[id] is some(target) {
      found[id] = End { ..found[target], hops: found[target].hops + 1 }
    }
  }

  found
}
