// Weighted least squares: finds the positions that best agree with measured differences.
//
// It removes one node at a time, and links that node's neighbors to each other so that their best
// positions stay the same (the star-mesh transform). Going back through the removals, each node
// then sits at the weighted mean of where its neighbors put it. This is a direct method, with no
// convergence to wait for. But where the differences reach far, nodes gain hundreds of neighbors,
// and then the job is left to `descent`.
import ./descent

// Removing a node takes time and memory for every two of its neighbors.
const max_neighbors = 80

// A measurement of the position of `to`, less that of `from`.
pub data Difference { from: Size, to: Size, amount: F64, weight: F64 } where from != to, weight > 0

// `pull` is the weight times how far the neighbor is above this node. Keeping the product avoids
// dividing by the weight of one link, which can underflow.
data Link { weight: F64 = 0, pull: F64 = 0 }

// Each connected set of nodes has an arbitrary zero, so only compare positions within one.
pub fn positions(node_count: Size, differences: [Difference]) -> List<F64> {
  by_removal(node_count, differences) else descent.positions(node_count, differences)
}

// Returns none if it would have to remove a node that has too many neighbors.
fn by_removal(node_count: Size, differences: [Difference]) -> List<F64>? {
  var links = List.filled(node_count, Map<Int, Link>())
  for difference in differences {
    pull = difference.weight * difference.amount
    add_link(edit links[difference.from], difference.to, difference.weight, pull)
    add_link(edit links[difference.to], difference.from, difference.weight, -pull)
  }

  // Taking the node with the fewest neighbors first adds few links.
  var remaining = List.filled_by(node_count, node => node), removed = List<Int>()
  while remaining.find_min_by(node => links[node].size) is some(at) {
    node = remaining.swap_remove(at)
    if links[node].size > max_neighbors { return none }
    bypass(edit links, node)
    removed.push(node)
  }

  var found = List.filled(node_count, F64(0))
  for node in reverse removed {
    if links[node].is_empty() { continue }
    var sum = F64(0)
    for neighbor, link in links[node] { sum += link.weight * found[neighbor] - link.pull }
    found[node] = sum / total_weight(links[node])
  }

  found
}

// Replaces the links to `node` with links among its neighbors. The node keeps its own.
fn bypass(edit links: List<Map<Int, Link>>, node: Int) {
  star = links[node]
  total = total_weight(star)
  for from, from_link in star {
    _ = links[from].swap_remove(node)
    for to, to_link in star {
      if to == from { continue }
      weight = from_link.weight * to_link.weight / total
      pull = (from_link.weight * to_link.pull - to_link.weight * from_link.pull) / total
      add_link(edit links[from], to, weight, pull)
    }
  }
}

fn add_link(edit links: Map<Int, Link>, neighbor: Int, weight: F64, pull: F64) {
  edit link = links.get_or_insert(neighbor, Link {})
  link.weight += weight
  link.pull += pull
}

fn total_weight(links: Map<Int, Link>) -> F64 {
  var total = F64(0)
  for _, link in links { total += link.weight }
  total
}
