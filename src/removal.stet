// The least squares of `fit`, found directly.
//
// It removes one node at a time, and links that node's neighbors to each other so that their best
// positions stay the same (the star-mesh transform). Going back through the removals, each node
// then sits at the weighted mean of where its neighbors put it.
import ./difference { Difference }

// Removing a node links every two of its neighbors, so its cost grows as their number squared. Up
// to 80, ten years of daily images take about as long here as in `descent`. At 160 they can take
// four times as long, and with no limit minutes. So it's a matter of speed, and the figure is a
// rough one.
const max_neighbors = 80

// `weighted_rise` is the weight times how far the neighbor is above this node. Keeping the product
// avoids dividing by the weight of one link, which can underflow.
data Link { weight: F64 = 0, weighted_rise: F64 = 0 }

// Returns none if it would have to remove a node that has too many neighbors.
pub fn positions(node_count: Size, differences: [Difference]) -> List<F64>? {
  var links = List.filled(node_count, Map<Int, Link>())
  for difference in differences {
    weighted_rise = difference.weight * difference.amount
    add_link(edit links[difference.from], difference.to, difference.weight, weighted_rise)
    add_link(edit links[difference.to], difference.from, difference.weight, -weighted_rise)
  }

  // Taking the node with the fewest neighbors first adds few links.
  var remaining = List.filled_by(node_count, node => node), removed = List<Int>()
  while remaining.find_min_by(node => links[node].size) is some(at) {
    node = remaining.swap_remove(at)
    if links[node].size > max_neighbors { return none }
    bypass(edit links, node)
    removed.push(node)
  }

  var found = List.filled(node_count, F64(0))
  for node in reverse removed {
    if links[node].is_empty() { continue }
    var sum = F64(0)
    for neighbor, link in links[node] { sum += link.weight * found[neighbor] - link.weighted_rise }
    found[node] = sum / total_weight(links[node])
  }

  found
}

// Replaces the links to `node` with links among its neighbors. The node keeps its own.
fn bypass(edit links: List<Map<Int, Link>>, node: Int) {
  star = links[node]
  total = total_weight(star)
  for from, from_link in star {
    _ = links[from].swap_remove(node)
    for to, to_link in star {
      if to == from { continue }
      weight = from_link.weight * to_link.weight / total
      weighted_rise = (
        from_link.weight * to_link.weighted_rise - to_link.weight * from_link.weighted_rise
      ) / total
      add_link(edit links[from], to, weight, weighted_rise)
    }
  }
}

fn add_link(edit links: Map<Int, Link>, neighbor: Int, weight: F64, weighted_rise: F64) {
  edit link = links.get_or_insert(neighbor, Link {})
  link.weight += weight
  link.weighted_rise += weighted_rise
}

fn total_weight(links: Map<Int, Link>) -> F64 {
  var total = F64(0)
  for _, link in links { total += link.weight }
  total
}
