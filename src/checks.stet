// Orders extra pairs that complete a triangle around a pair that needs checking.
import time { Date }
import ./closure { Review }
import ./network { Network }
import ./outlook { Outlook }
import ./pair { Pair, in_date_order }
import ./ranking { Rank, is_likely }

// A suspect gets a second triangle, which either clears it or confirms it.
const triangles_for_a_suspect = 2

// Checks suspects first, then accepted pairs, and then the pending ones that are likely to work.
// It leaves the rest of the budget unspent once no pair needs a check that can be made.
pub fn order(edit network: Network, review: Review, outlook: Outlook, budget: Int) -> List<Pair> {
  require budget >= 0
  claim result.size <= budget
  claim network.has_ordered(old network, result)
  claim every pair in result { outlook.is_worth_trying(pair, network.thresholds.min_chance) }

  // Checking a pending pair saves a round of waiting, but is wasted if that pair fails.
  pending = in_date_order(network.pending())
  promising = pending.filter(pair => is_likely(outlook.chance(pair)))
  accepted = in_date_order(review.accepted.keys())
  var supports = Supports.of(accepted, pending), batch = List<Pair>()
  suspects = in_date_order(review.suspects.keys())

  // These may be suspect or pending, as well as among the unchecked pairs that the report lists.
  var needing_check =
    Set.of((suspects + accepted + pending).filter(pair => needs_check(pair, review, supports)))
  for pair in suspects + accepted + promising {
    invariant network.has_ordered(old network, batch)
    invariant every done in batch {
      outlook.is_worth_trying(done, (old network).thresholds.min_chance)
    }

    if batch.size == budget { break }
    if not needing_check.has(pair) { continue }
    options = supports.completions(pair).filter(
      option => network.can_order(option.added)
        and outlook.is_worth_trying(option.added, network.thresholds.min_chance)
    )
    best =
      options.min_by(option => sort_key(option, needing_check, supports, outlook)) else continue
    network.order(best.added)
    supports.add_pending(best.added)
    batch.push(best.added)

    // The new pair may complete other triangles than the one that it was chosen for.
    for sides in supports.completions(best.added) { needing_check.swap_remove(sides.added) }
  }

  batch
}

fn needs_check(pair: Pair, review: Review, supports: Supports) -> Bool {
  lacks_triangle = if review.suspects.has(pair) {
    tally = review.tallies[pair]
    tally.closed + tally.failed < triangles_for_a_suspect
  } else {
    review.unchecked.has(pair) or supports.pending.has(pair)
  }

  lacks_triangle and not supports.awaits_triangle(pair)
}

// Options go by rank, and then by how many pairs the new triangle can be expected to check.
fn sort_key(
  option: Completion,
  needing_check: Set<Pair>,
  supports: Supports,
  outlook: Outlook,
) -> (Rank, F64) {
  support_chance = if supports.pending.has(option.support) {
    outlook.chance(option.support)
  } else {
    1.0
  }

  checked = if needing_check.has(option.support) { 2.0 } else { 1.0 }
  chance = outlook.chance(option.added)
  (Rank.of(option.added, chance), -(checked * support_chance * chance))
}

// The pairs that a check can lean on, which are accepted or pending. A triangle with a second
// suspect in it wouldn't tell the two apart.
type Supports { partners: Map<Date, Set<Date>> = Map(), pending: Set<Pair> = Set() }

// The two other sides of a triangle around a pair.
data Completion { support: Pair, added: Pair }

fn Supports.of(accepted: [Pair], pending: [Pair]) -> Supports {
  var supports = Supports {}
  for pair in accepted { supports.add(pair) }
  for pair in pending { supports.add_pending(pair) }
  supports
}

fn Supports.add(edit self, pair: Pair) {
  @partners.get_or_insert(pair.first, Set()).add(pair.second)
  @partners.get_or_insert(pair.second, Set()).add(pair.first)
}

fn Supports.add_pending(edit self, pair: Pair) {
  @add(pair)
  @pending.add(pair)
}

fn Supports.has(self, pair: Pair) -> Bool {
  @partners.get(pair.first) is some(partners) and partners.has(pair.second)
}

// Each support that shares one date with `pair`, and the side that would make them a triangle.
fn Supports.completions(self, pair: Pair) -> List<Completion> {
  var found = List<Completion>()
  for (near, far) in [(pair.first, pair.second), (pair.second, pair.first)] {
    partners = @partners.get(near) else continue
    for third in partners {
      if third == far { continue }
      found.push(Completion { support: Pair.between(near, third), added: Pair.between(far, third) })
    }
  }

  found
}

// Whether the pair will get another triangle when what's pending comes in.
fn Supports.awaits_triangle(self, pair: Pair) -> Bool {
  @completions(pair).any(sides => {
    @has(sides.added) and [pair, sides.support, sides.added].any(side => @pending.has(side))
  })
}
