// Which pair to order first, of those that would do the same job.
import ./pair { Pair }

// This is fixed. The team's `--min-chance` is another rule, which says what may be ordered at all.
const likely_chance = 0.5

pub fn is_likely(chance: F64) -> Bool { chance >= likely_chance }

// Pairs with a lower rank are ordered first. Those that are likely to work come before the rest,
// and go by their gap, since a long pair can work and yet be off by a cycle. The rest all tie.
//
// A first run sorts millions of these, so the gap is kept small.
pub type Rank { is_unlikely: Bool, gap_days: i32 = 0 }

pub Rank is Ordered

pub fn Rank.of(pair: Pair, chance: F64) -> Rank {
  if is_likely(chance) {
    Rank { is_unlikely: false, gap_days: i32(pair.gap_days()) }
  } else {
    Rank { is_unlikely: true }
  }
}
