import random

type Node = Int where 0 <= it < 7
data Drawn { from: Node, to: Node, amount: i16, weight: u8 }

// At the least-squares answer, and only there, the weighted errors cancel at every node.
test "no node can be moved to fit better" (drawn: List<Drawn>) {
  differences = drawn.filter(d => d.from != d.to).map(d => Difference {
    from: d.from,
    to: d.to,
    amount: F64(d.amount),
    weight: (F64(d.weight) + 1) / 256,
  })

  found = each(positions(7, differences), descent.positions(7, differences))
  var slopes = List.filled(7, F64(0))
  for difference in differences {
    error = found[difference.to] - found[difference.from] - difference.amount
    slopes[difference.to] += difference.weight * error
    slopes[difference.from] -= difference.weight * error
  }

  expect slopes.all(slope => slope.abs() < 1e-6)
}

test "a long chain of very unequal weights stays exact" {
  differences = List.filled_by(1_000, node => Difference {
    from: node,
    to: node + 1,
    amount: 1_000_000,
    weight: if node % 2 == 0 { 1 } else { 1e-6 },
  })

  found = each(positions(1_001, differences), descent.positions(1_001, differences))
  expect (found[1_000] - found[0] - 1e9).abs() < 1e-4
}

type Clusters = Int where 1 <= it <= 40
type ClusterSize = Int where 1 <= it <= 25

// The weights and amounts span all that can be accepted, and only the lightest join the clusters.
test "both methods agree, even where rounding errors are at their worst" (
  clusters: Clusters,
  size: ClusterSize,
  seed: Int,
) {
  var rng = random.new(seed), differences = List<Difference>()
  for to in 1..clusters * size {
    for from in to - max(to % size, 1)..to {
      weight = if to % size == 0 { 1e-6 } else { F64(10).powi(-rng.below(7)) }
      differences.push(Difference { from, to, amount: 9_999 * (2 * rng.float() - 1), weight })
    }
  }

  direct = removal.positions(clusters * size, differences) else panic("the clusters are small")
  found = descent.positions(clusters * size, differences)
  for node, position in found {
    expect (position - found[0] - (direct[node] - direct[0])).abs() < 1e-6
  }
}
