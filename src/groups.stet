// Which dates are connected by a chain of pairs.
import time { Date }
import ./pair { Pair }

// A chain from a to b either does without the last pair, or crosses it in one direction.
pub spec fn is_chained(pairs: [Pair], a: Date, b: Date) -> Bool {
  last = pairs.last() else return a == b
  rest = pairs[..pairs.size - 1]
  is_chained(rest, a, b)
    or (is_chained(rest, a, last.first) and is_chained(rest, last.second, b))
    or (is_chained(rest, a, last.second) and is_chained(rest, last.first, b))
}

// If no pair spans a day, no chain crosses it.
pub proof fn no_chain_crosses_a_break(pairs: [Pair], day: Date, a: Date, b: Date) {
  require every pair in pairs { (pair.first < day) == (pair.second < day) }
  claim if is_chained(pairs, a, b) { (a < day) == (b < day) }
}

pub spec fn is_in_a_pair(date: Date, pairs: [Pair]) -> Bool {
  any pair in pairs { pair.first == date or pair.second == date }
}

proof fn no_date_is_apart_from_itself(pairs: [Pair], date: Date) {
  claim is_chained(pairs, date, date)
}

pub proof fn a_pair_is_a_chain(pairs: [Pair], pair: Pair) {
  require pairs.has(pair)
  claim is_chained(pairs, pair.first, pair.second) and is_chained(pairs, pair.second, pair.first)

  rest = pairs[..pairs.size - 1]
  no_date_is_apart_from_itself(rest, pair.first)
  no_date_is_apart_from_itself(rest, pair.second)
  if rest.has(pair) { a_pair_is_a_chain(rest, pair) }
}

pub proof fn no_chain_leaves_an_unpaired_date(pairs: [Pair], a: Date, b: Date) {
  claim if is_chained(pairs, a, b) and a != b { is_in_a_pair(a, pairs) and is_in_a_pair(b, pairs) }
}

// One date of each group is its leader. A date that isn't in the map leads its own group.
pub type Groups { leaders: Map<Date, Date> }
  claim every _, leader in @leaders { not @leaders.has(leader) }

pub fn Groups.of(pairs: [Pair]) -> Groups {
  claim every a: Date, b: Date { result.are_together(a, b) == is_chained(pairs, a, b) }

  var groups = Groups { leaders: Map() }
  for at, pair in pairs {
    invariant every a: Date, b: Date { groups.are_together(a, b) == is_chained(pairs[..at], a, b) }

    groups.join(pair)
  }

  groups
}

pub fn Groups.leader(self, date: Date) -> Date { @leaders.get(date) else date }

pub fn Groups.are_together(self, a: Date, b: Date) -> Bool { @leader(a) == @leader(b) }

// This visits every date, but only when two groups merge, which happens less than once for each
// date.
pub fn Groups.join(edit self, pair: Pair) {
  claim every date: Date {
    if (old self).are_together(date, pair.second) {
      @leader(date) == (old self).leader(pair.first)
    } else {
      @leader(date) == (old self).leader(date)
    }
  }

  kept = @leader(pair.first)
  replaced = @leader(pair.second)
  if kept == replaced { return }
  prove not @leaders.has(kept) and not @leaders.has(replaced)
  followers = @leaders.filter((_, leader) => leader == replaced).keys()
  prove every other: Date { followers.has(other) == (@leaders.get(other) == replaced) }
  for at, date in followers {
    invariant every other: Date {
      @leaders.get(other)
        == if followers[..at].has(other) { kept } else { (old @leaders).get(other) }
    }

    @leaders[date] = kept
  }

  prove every other: Date {
    @leaders.get(other)
      == if (old @leaders).get(other) == replaced { kept } else { (old @leaders).get(other) }
  }

  @leaders[replaced] = kept
}
