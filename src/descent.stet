// The least squares of `fit`, found in rounds by conjugate gradients. A round only visits each
// difference once, however the nodes are linked.
//
// Think of each difference as a spring, whose stiffness is its weight. It pulls on its two nodes by
// its weight times its error, and the best positions are those at which all the pulls cancel.
//
// Each round is steered by the exact answer for a tree of the heaviest differences. Without that,
// very unequal weights would take far more rounds, and nothing would say when to stop.
import math { ExactSum, dot }
import ./difference { Difference }

// How far a position may be from the best one, apart from rounding errors.
const precision = 1e-7

pub fn positions(node_count: Size, differences: [Difference]) -> List<F64> {
  tree = Tree.heaviest(node_count, differences)
  var found = List.filled(node_count, F64(0))

  // The first descent goes a long way, and the second takes out its rounding errors.
  for _ in 0..2 { descend(edit found, differences, tree) }
  found
}

// `strain` measures how far the nodes are from rest. It's each node's pull times how far the tree
// alone would let that node move, added up, so it's zero just when all the pulls cancel.
fn descend(edit found: [F64], differences: [Difference], tree: Tree) {
  var pulls = pulls_at(found, differences)
  var direction = tree.moves(pulls), strain = dot(pulls, direction)

  // The tree gives way more than the whole network does, so this bounds the square of any error.
  while strain * tree.slack > precision * precision {
    drops = pull_drops(direction, differences)
    distance = strain / dot(direction, drops)
    for node in 0..found.size {
      found[node] += distance * direction[node]
      pulls[node] -= distance * drops[node]
    }

    moves = tree.moves(pulls)
    strain_before = replace(edit strain, dot(pulls, moves))
    for node, edit part in direction { part = moves[node] + strain / strain_before * part }
  }
}

// The weighted errors that pull each node up. Their sums are exact, since what a heavy difference
// lost in rounding could be as much as a light one's whole pull.
fn pulls_at(found: [F64], differences: [Difference]) -> List<F64> {
  var pulls = List.filled(found.size, ExactSum.new())
  for Difference { from, to, amount, weight } in differences {
    pull = weight * (amount - (found[to] - found[from]))
    pulls[to].add(pull)
    pulls[from].add(-pull)
  }

  pulls.map(pull => pull.value())
}

// How fast each node's pull falls as the nodes move in this direction.
fn pull_drops(direction: [F64], differences: [Difference]) -> List<F64> {
  var drops = List.filled(direction.size, F64(0))
  for Difference { from, to, weight, .. } in differences {
    drop = weight * (direction[to] - direction[from])
    drops[to] += drop
    drops[from] -= drop
  }

  drops
}

// It spans each connected set of nodes, and a node's branch comes after its parent's. `slack` is
// how far a pull of 1 would stretch all of the branches, end to end.
data Tree { branches: List<Branch>, slack: F64 }
data Branch { parent: Size, node: Size, weight: F64 }

// Prim's algorithm.
fn Tree.heaviest(node_count: Size, differences: [Difference]) -> Tree {
  var leaving = List.filled(node_count, List<Branch>())
  for Difference { from, to, weight, .. } in differences {
    leaving[from].push(Branch { parent: from, node: to, weight })
    leaving[to].push(Branch { parent: to, node: from, weight })
  }

  var branches = List<Branch>(), options = Heap<Branch>()
  var is_reached = List.filled(node_count, false)
  for root in 0..node_count {
    if is_reached[root] { continue }
    is_reached[root] = true
    for option in leaving[root] { options.push(option, is_heavier) }
    while options.pop(is_heavier) is some(branch) {
      if is_reached[branch.node] { continue }
      is_reached[branch.node] = true
      branches.push(branch)
      for option in leaving[branch.node] { options.push(option, is_heavier) }
    }
  }

  Tree { branches, slack: math.sum_of(branches, branch => 1 / branch.weight) }
}

fn is_heavier(a: Branch, b: Branch) -> Bool { a.weight > b.weight }

// How far these pulls would move each node, if just the tree held it and the roots stayed put.
fn Tree.moves(self, pulls: [F64]) -> List<F64> {
  var carried = copy pulls, moves = List.filled(pulls.size, F64(0))
  for branch in reverse @branches { carried[branch.parent] += carried[branch.node] }
  for branch in @branches {
    moves[branch.node] = moves[branch.parent] + carried[branch.node] / branch.weight
  }

  moves
}
