// Decides which lines stayed where they were. When two passages have swapped places, either could
// be said to have moved, and the reader is best served by keeping the larger one level.
import ./pairs { Pair }

// A sequence of items that's in order on both sides, known by the position of its last item.
type Chain { weight: Int = 0, last: Size? = none }

fn heavier(a: Chain, b: Chain) -> Chain {
  if b.weight > a.weight { b } else { a }
}

// The pairs have to be in the left file's order, and their weights positive. Returns the heaviest
// set of them that's in the right file's order too, and then the others. A left line may have
// several pairs, with the last right line first, and then at most one of them is in that set.
pub fn split_backbone(
  pairs: [Pair],
  right_count: Size,
  weight_of: fn(Pair) -> Int,
) -> (List<Pair>, List<Pair>) {
  split_heaviest_chain(pairs, right_count, pair => pair.right, weight_of)
}

// Does the same for any items that have a place in two lists, such as lists of words.
pub fn split_heaviest_chain<T: Plain>(
  items: [T],
  right_count: Size,
  right_of: fn(T) -> Size,
  weight_of: fn(T) -> Int,
) -> (List<T>, List<T>) {
  var best = BestChains.new(right_count), previous = List<Size?>()
  for at, item in items {
    above = best.ending_above(right_of(item))
    previous.push(above.last)
    best.record(right_of(item), Chain { weight: above.weight + weight_of(item), last: at })
  }

  var chain = List<T>(), others = List<T>(), next = best.ending_above(right_count).last
  for at, item in reverse items {
    if next == at {
      chain.push(item)
      next = previous[at]
    } else {
      others.push(item)
    }
  }

  (chain.reversed(), others.reversed())
}

// A Fenwick tree of the heaviest chains, by the place on the right at which they end.
type BestChains { nodes: List<Chain> }

fn BestChains.new(place_count: Size) -> BestChains {
  BestChains { nodes: List.filled(place_count + 1, Chain {}) }
}

fn BestChains.ending_above(self, place: Size) -> Chain {
  var best = Chain {}, node: Int = place
  while node > 0 {
    best = heavier(best, @nodes[node])
    node -= node & -node
  }

  best
}

fn BestChains.record(edit self, place: Size, chain: Chain) {
  var node: Int = place + 1
  while node < @nodes.size {
    @nodes[node] = heavier(@nodes[node], chain)
    node += node & -node
  }
}
