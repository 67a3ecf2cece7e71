// Decides what a run orders.
import ./checks
import ./closure { Review }
import ./network { Network }
import ./outlook { Outlook }
import ./pair { Pair }
import ./reconnect { each_reconnects, none_would_reconnect }

pub type Budget = Int where it >= 0

pub data Batch { reconnecting: List<Pair> = [], checks: List<Pair> = [] }

// Chooses the next pairs, and marks them as pending.
pub fn order_batch(edit network: Network, budget: Budget) -> Batch {
  claim result.reconnecting.size + result.checks.size <= budget
  claim network.has_ordered(old network, result.reconnecting + result.checks)
  claim every pair in result.reconnecting + result.checks {
    Outlook.learn(old network).is_worth_trying(pair, network.thresholds.min_chance)
  }

  claim each_reconnects(expected_links(old network, Review.of(old network)), result.reconnecting)

  // Either reconnecting took the whole budget, or there was no more of it to do.
  claim result.reconnecting.size == budget
    or none_would_reconnect(
      old network,
      Outlook.learn(old network),
      expected_links(old network, Review.of(old network)) + result.reconnecting,
    )

  outlook = Outlook.learn(network)
  review = Review.of(network)
  links = expected_links(network, review)
  reconnecting = reconnect.order(edit network, links, outlook, budget)
  Batch {
    reconnecting,
    checks: checks.order(edit network, review, outlook, budget - reconnecting.size),
  }
}

// A pending pair is expected to work. If it weren't, one gap would use up every batch until its
// first result came in.
pub fn expected_links(network: Network, review: Review) -> List<Pair> {
  claim every pair: Pair {
    result.has(pair) == (review.accepted.has(pair) or network.awaits(pair))
  }

  review.accepted.keys() + network.pending()
}
