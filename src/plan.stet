// Decides what a run orders.
import ./closure { Review }
import ./network { Network }
import ./outlook { Outlook }
import ./pair { Pair }
import ./reconnect { each_reconnects, none_would_reconnect }

pub type Budget = Int where it >= 0

pub data Batch { reconnecting: List<Pair> = [] }

// Chooses the next pairs, and marks them as pending.
pub fn order_batch(edit network: Network, budget: Budget) -> Batch {
  claim result.reconnecting.size <= budget
  claim network.has_ordered(old network, result.reconnecting)
  claim each_reconnects(expected_links(old network), result.reconnecting)
  claim result.reconnecting.size == budget
    or none_would_reconnect(old network, expected_links(old network) + result.reconnecting)

  outlook = Outlook.learn(network)
  links = expected_links(network)
  Batch { reconnecting: reconnect.order(edit network, links, outlook, budget) }
}

// A pending pair is expected to work. If it weren't, one gap would use up every batch until its
// first result came in.
fn expected_links(network: Network) -> List<Pair> {
  Review.of(network).accepted.keys() + network.pending()
}
