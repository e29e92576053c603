// Decides which lines stayed where they were. When two passages have swapped places, either could
// be said to have moved, and the reader is best served by keeping the larger one level.
import ./pairs { Pair }

// A sequence of pairs that's in order on both sides, known by the position of its last pair.
type Chain { weight: Int = 0, last: Size? = none }

fn heavier(a: Chain, b: Chain) -> Chain {
  if b.weight > a.weight { b } else { a }
}

// The pairs have to be in the left file's order, and their weights positive. Returns the heaviest
// set of them that's in the right file's order too, and then the others. A left line may have
// several pairs, with the last right line first, and then at most one of them is in that set.
pub fn split_backbone(
  pairs: [Pair],
  right_count: Size,
  weight_of: fn(Pair) -> Int,
) -> (List<Pair>, List<Pair>) {
  var best = BestChains.new(right_count), previous = List<Size?>()
  for at, pair in pairs {
    above = best.ending_above(pair.right)
    previous.push(above.last)
    best.record(pair.right, Chain { weight: above.weight + weight_of(pair), last: at })
  }

  var backbone = List<Pair>(), strays = List<Pair>(), next = best.ending_above(right_count).last
  for at, pair in reverse pairs {
    if next == at {
      backbone.push(pair)
      next = previous[at]
    } else {
      strays.push(pair)
    }
  }

  (backbone.reversed(), strays.reversed())
}

// A Fenwick tree of the heaviest chains, by the line of the right file on which they end.
type BestChains { nodes: List<Chain> }

fn BestChains.new(line_count: Size) -> BestChains {
  BestChains { nodes: List.filled(line_count + 1, Chain {}) }
}

fn BestChains.ending_above(self, line: Size) -> Chain {
  var best = Chain {}, node: Int = line
  while node > 0 {
    best = heavier(best, @nodes[node])
    node -= node & -node
  }

  best
}

fn BestChains.record(edit self, line: Size, chain: Chain) {
  var node: Int = line + 1
  while node < @nodes.size {
    @nodes[node] = heavier(@nodes[node], chain)
    node += node & -node
  }
}
