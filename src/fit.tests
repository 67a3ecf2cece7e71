type Node = Int where 0 <= it < 7
data Drawn { from: Node, to: Node, amount: i16, weight: u8 }

// At the least-squares answer, and only there, the weighted errors cancel at every node.
test "no node can be moved to fit better" (drawn: List<Drawn>) {
  differences = drawn.filter(d => d.from != d.to).map(d => Difference {
    from: d.from,
    to: d.to,
    amount: F64(d.amount),
    weight: (F64(d.weight) + 1) / 256,
  })

  found = positions(7, differences)
  var slopes = List.filled(7, F64(0))
  for difference in differences {
    error = found[difference.to] - found[difference.from] - difference.amount
    slopes[difference.to] += difference.weight * error
    slopes[difference.from] -= difference.weight * error
  }

  expect slopes.all(slope => slope.abs() < 1e-6)
}

test "a long chain of very unequal weights stays exact" {
  differences = List.filled_by(1_000, node => Difference {
    from: node,
    to: node + 1,
    amount: 1_000_000,
    weight: if node % 2 == 0 { 1 } else { 1e-6 },
  })

  found = positions(1_001, differences)
  expect (found[1_000] - found[0] - 1e9).abs() < 1e-4
}
