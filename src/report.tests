// Plays out a team's runs, and judges each report by the spec's words.
import time
import ./layout { judge_text }
import ./network { MinQuality, Percent, Tolerance }
import ./pair { Comparison, Item, Millimeters, Movement }
import ./plan
import ./rate { Period, Rate, Warning }
import ./samples { Image, day, days, network_with, pair_of, reached }

type Outcome =
  | right
  | slightly_off
  | cycle_too_high
  | cycle_too_low
  | poor
  | no_number
  | marker(Marker)

type SmallBudget = Int where 0 <= it <= 5

table Marker | movement: Movement {
  low        | -9999
  high       | 9999
  lowest     | -1_000_000
}

// Some thresholds are just on a quality or an error that an Outcome has.
table Standard | min_quality: MinQuality | tolerance: Tolerance {
  usual        | 0.3                     | 5
  lenient      | 0.1                     | 28
  strict       | 0.7                     | 3
  exact        | 0.1                     | 0
}

type Step =
  | arrive(Image)
  | finish_pending(u8, Outcome)
  | import_result(Image, Image, Outcome)
  | repeat_result(u8)
  | correct(u8, Outcome)
  | set_aside(Image, Image)  // a date if they're the same, and otherwise a pair
  | restore(u8)
  | change_standard(Standard)
  | change_min_chance(Percent)
  | run(SmallBudget)

// What the team knows, kept apart from the program's own records.
data Team {
  dates: Set<Date> = Set(),
  waiting: List<Pair> = [],
  finished: Map<Pair, Comparison> = Map(),
  replaced: List<(Pair, Comparison)> = [],  // in the order that they were corrected
  dates_aside: Set<Date> = Set(),
  pairs_aside: Set<Pair> = Set(),
  standard: Standard = :usual,
  min_chance: Percent = 0,
}

table error_of(outcome: Outcome) -> Int {
  :slightly_off   => 3
  :cycle_too_high => 28
  :cycle_too_low  => -28
  else            => 0
}

fn compare(pair: Pair, outcome: Outcome) -> Comparison {
  movement = -pair.gap_days() + error_of(outcome)
  match outcome {
    :poor => Comparison { quality: 0.1, movement: Millimeters(movement) }
    :no_number => Comparison { quality: 0.9, movement: none }
    :marker(marker) => Comparison { quality: 1, movement: marker.movement }
    else => Comparison { quality: 0.7, movement: Millimeters(movement) }
  }
}

fn Team.finish(edit self, edit network: Network, pair: Pair, outcome: Outcome) {
  comparison = compare(pair, outcome)
  network.record(pair, comparison)
  @waiting.retain(other => other != pair)
  @finished[pair] = comparison
}

fn Team.correct(edit self, edit network: Network, pair: Pair, outcome: Outcome) {
  comparison = compare(pair, outcome)
  network.correct(pair, comparison)
  if comparison != @finished[pair] { @replaced.push((pair, @finished[pair])) }
  @finished[pair] = comparison
}

fn Team.all_results(self) -> List<(Pair, Comparison)> {
  @replaced + @finished.map((pair, comparison) => (pair, comparison))
}

fn Team.set_aside(edit self, edit network: Network, a: Image, b: Image) {
  if a == b {
    network.put_aside(:date(day(a)))
    @dates_aside.add(day(a))
  } else {
    network.put_aside(:pair(pair_of(a, b)))
    @pairs_aside.add(pair_of(a, b))
  }
}

fn Team.restore(edit self, edit network: Network, item: Item) {
  network.restore(item)
  @dates_aside.retain(date => item != :date(date))
  @pairs_aside.retain(pair => item != :pair(pair))
}

fn Team.items_aside(self) -> List<Item> {
  @dates_aside.map(date => Item.date(date)) + @pairs_aside.map(pair => Item.pair(pair))
}

// The team as it would be if it had never had what's out of use. It still knows which pairs are set
// aside, since those aren't untried.
fn Team.what_is_left(self) -> Team {
  left = Team { ..self, dates: @dates.difference(@dates_aside) }
  in_use = left.all_pairs().filter(pair => not @pairs_aside.has(pair))
  Team {
    ..left,
    waiting: @waiting.filter(pair => in_use.has(pair)),
    finished: @finished.filter((pair, _) => in_use.has(pair)),
  }
}

fn Team.worked(self) -> Map<Pair, Millimeters> {
  var worked = Map<Pair, Millimeters>()
  for pair, comparison in @finished {
    movement = comparison.movement else continue
    if comparison.quality >= @standard.min_quality and movement.abs() < 9999 {
      worked[pair] = movement
    }
  }

  worked
}

fn Team.adopt(edit self, edit network: Network, standard: Standard) {
  @standard = standard
  network.thresholds.min_quality = standard.min_quality
  network.thresholds.tolerance = standard.tolerance
}

fn Team.set_min_chance(edit self, edit network: Network, min_chance: Percent) {
  @min_chance = min_chance
  network.thresholds.min_chance = min_chance
}

fn Team.allows(self, pair: Pair, outlook: Outlook) -> Bool {
  100 * outlook.chance(pair) >= F64(@min_chance)
}

fn Team.is_untried(self, pair: Pair) -> Bool {
  not @finished.has(pair) and not @waiting.has(pair) and not @pairs_aside.has(pair)
}

fn Team.all_pairs(self) -> List<Pair> {
  dates = @dates.keys()
  dates.flat_map(first => dates
    .filter(second => first < second)
    .map(second => Pair { first, second }))
}

data Circuit { sides: List<Pair>, miss: Millimeters }

fn Team.triangles(self) -> List<Circuit> {
  worked = @worked()
  var found = List<Circuit>()
  for early, first_movement in worked {
    for late, second_movement in worked {
      if early.second != late.first { continue }
      whole = Pair { first: early.first, second: late.second }
      direct = worked.get(whole) else continue
      found.push(Circuit {
        sides: [early, late, whole],
        miss: (first_movement + second_movement - direct).abs(),
      })
    }
  }

  found
}

fn Team.tally(self, pair: Pair) -> Tally {
  misses = @triangles().filter(triangle => triangle.sides.has(pair)).map(triangle => triangle.miss)
  failed = misses.count(miss => miss > @standard.tolerance)
  Tally { closed: misses.size - failed, failed, worst_miss: misses.max() else 0 }
}

// Each triangle that's off is blamed on the sides that fail the largest share of their triangles.
fn Team.judge_suspects(self, report: Report) {
  var blamed = Set<Pair>()
  for triangle in @triangles().filter(triangle => triangle.miss > @standard.tolerance) {
    tallies = triangle.sides.map(side => @tally(side))
    for at, own in tallies {
      if tallies.all(other => own.failed * other.closed >= other.failed * own.closed) {
        blamed.add(triangle.sides[at])
      }
    }
  }

  expect report.suspects
    == in_date_order(blamed.keys()).map(pair => Suspect { pair, triangles: @tally(pair) })
}

fn Team.judge_history(self, report: Report, accepted: [Pair]) {
  var expected = List<List<Date>>()
  for start in @dates.keys().sorted() {
    members = reached(accepted, start).keys().sorted()
    if members[0] == start { expected.push(members) }
  }

  expect report.history.map(segment => segment.points.map(point => point.date))
    == expected.filter(members => members.size > 1)
  expect report.unconnected == expected.filter(members => members.size == 1).map(alone => alone[0])
}

// The best fit is the one at which each date's weighted errors cancel. Each error is between two
// figures that were rounded to 0.001 mm.
fn Team.judge_movements(self, report: Report, accepted: [Pair]) {
  expect report.history.all(segment => segment.points[0].movement == 0)
  points = report.history.flat_map(segment => segment.points)
  reported = Map.of(points, point => (point.date, point.movement))
  worked = @worked()
  var slopes = Map<Date, F64>()
  for pair in accepted {
    error = reported[pair.second] - reported[pair.first] - worked[pair]
    slopes.get_or_insert(pair.second, 0) += F64(@finished[pair].quality) * F64(error)
    slopes.get_or_insert(pair.first, 0) -= F64(@finished[pair].quality) * F64(error)
  }

  expect slopes.all((_, slope) => slope.abs() <= 0.001 * F64(@dates.size))
}

fn Team.judge_overruled(self, report: Report) {
  expect report.set_aside.dates == @dates_aside.keys().sorted()
  expect report.set_aside.pairs == @pairs_aside.keys().sorted_by(pair => "{pair}")
  listed = report.replaced.map(
    was => (was.pair, Comparison { quality: was.quality, movement: was.movement })
  )
  expect listed == @replaced.sorted_by(((pair, _)) => "{pair}")
}

fn Team.judge_lessons(self, report: Report) {
  expect report.gaps.sum(gap => gap.tried) == @finished.size
  expect report.gaps.sum(gap => gap.worked) == @worked().size
}

fn Team.judge_orders(edit self, report: Report, accepted: [Pair], budget: Int, outlook: Outlook) {
  expect report.next.size <= budget
  expect Set.of(report.pending) == Set.of(@waiting)
  supports = accepted + @waiting
  for order in report.next {
    expect @is_untried(order.pair) and @all_pairs().has(order.pair) and @allows(order.pair, outlook)
    joining = @joining_pairs(accepted).filter(pair => @allows(pair, outlook))
    expect if order.reason is :reconnect { joining.has(order.pair) } else { joining.is_empty() }
    expect not joining.any(other => reconnects_sooner(other, order.pair, outlook))
    expect (F64(order.chance_percent) - 100 * outlook.chance(order.pair)).abs() <= 0.5
    if order.reason is :check {
      expect @is_first_check_of_a_pair(order.pair, accepted, outlook)
    }

    @waiting.push(order.pair)
  }

  expect report.next.size == budget
    or not @joining_pairs(accepted).any(pair => @allows(pair, outlook))

  // Budget is only left over if no unchecked pair could have had a check.
  unchecked = accepted.filter(pair => not @is_in_triangle_of(pair, accepted + @waiting))
  expect report.next.size == budget
    or unchecked.all(pair => not @other_sides(pair).any(((support, added)) => {
      supports.has(support) and @is_untried(added) and @allows(added, outlook)
    }))
}

// The pairs that were just ordered have to be waiting already.
fn Team.judge_held_back(self, report: Report, accepted: [Pair], outlook: Outlook) {
  held = @joining_pairs(accepted).filter(pair => not @allows(pair, outlook))
  expect (report.held_back is none) == held.is_empty()
  if report.held_back is some(reported) {
    expect reported.pairs == held.size

    // The percentage is the highest setting that would allow one of them.
    percents = held.map(pair => 100 * outlook.chance(pair))
    expect percents.any(percent => percent >= F64(reported.best_chance_percent))
    expect percents.all(percent => percent < F64(reported.best_chance_percent + 1))
  }
}

// The two other sides of each triangle that a pair could be in, both ways round.
fn Team.other_sides(self, pair: Pair) -> List<(Pair, Pair)> {
  var found = List<(Pair, Pair)>()
  for third in @dates {
    if third == pair.first or third == pair.second { continue }
    (a, b) = (Pair.between(pair.first, third), Pair.between(pair.second, third))
    found.extend([(a, b), (b, a)])
  }

  found
}

// Whether `check` can test some pair, and no other that could test that pair comes before it. A
// triangle with two suspects in it wouldn't tell them apart.
fn Team.is_first_check_of_a_pair(self, check: Pair, accepted: [Pair], outlook: Outlook) -> Bool {
  supports = accepted + @waiting
  @other_sides(check).any(((tested, support)) => {
    (@worked().has(tested) or @waiting.has(tested))
      and supports.has(support)
      and not @other_sides(tested).any(((other_support, rival)) => {
        supports.has(other_support)
          and @is_untried(rival)
          and @allows(rival, outlook)
          and comes_before(rival, check, outlook)
      })
  })
}

// Pairs that are at least 50% likely to work come first, shortest gap first. The rest follow.
fn comes_before(a: Pair, b: Pair, outlook: Outlook) -> Bool {
  outlook.chance(a) >= 0.5 and (outlook.chance(b) < 0.5 or a.gap_days() < b.gap_days())
}

// Among equal gaps, and among the rest, it's the likelier one.
fn reconnects_sooner(a: Pair, b: Pair, outlook: Outlook) -> Bool {
  comes_before(a, b, outlook)
    or (not comes_before(b, a, outlook) and outlook.chance(a) > outlook.chance(b))
}

fn Team.joining_pairs(self, accepted: [Pair]) -> List<Pair> {
  @all_pairs().filter(pair => {
    @is_untried(pair) and not reached(accepted + @waiting, pair.first).has(pair.second)
  })
}

fn Team.is_in_triangle_of(self, pair: Pair, sides: [Pair]) -> Bool {
  @other_sides(pair).any(((a, b)) => sides.has(a) and sides.has(b))
}

fn Team.run(edit self, edit network: Network, budget: SmallBudget) {
  batch = plan.order_batch(edit network, budget)
  printout = Printout.of(network, batch)
  report = printout.report
  @judge_overruled(report)
  @judge_lessons(report)
  judge_text(printout, @min_chance)
  review = Review.of(network)
  expect History.of(network.dates_in_use(), review.accepted).segments == report.history
  judge_warnings(report, review)
  var left = @what_is_left()
  left.judge_pairs(report, budget, Outlook.learn(network))
  for order in report.next {
    expect @is_untried(order.pair)
    @waiting.push(order.pair)
  }

  network = json.decode_saved<Network>(json.encode(network))
}

fn Team.judge_pairs(edit self, report: Report, budget: SmallBudget, outlook: Outlook) {
  suspects = report.suspects.map(suspect => suspect.pair)
  accepted = @worked().keys().filter(pair => not suspects.has(pair))
  unchecked = accepted.filter(pair => not @is_in_triangle_of(pair, accepted))
  expect report.unchecked == unchecked.sorted_by(pair => "{pair}")
  @judge_suspects(report)
  @judge_history(report, accepted)
  @judge_movements(report, accepted)
  judge_rates(report, accepted)
  @judge_orders(report, accepted, budget, outlook)
  @judge_held_back(report, accepted, outlook)
  expect report.counts == Counts {
    dates: @dates.size,
    accepted: accepted.size,
    unchecked: unchecked.size,
    suspect: suspects.size,
    failed: @finished.size - @worked().size,
    pending: @waiting.size,
  }
}

// A period has a rate just when it has two dates of accepted pairs, and chains join all such dates.
fn judge_rates(report: Report, accepted: [Pair]) {
  for (from, to) in [(day(0), day(6)), (day(0), day(3)), (day(2), day(4)), (day(3), day(6))] {
    dates = days(7).filter(date => {
      from <= date <= to and accepted.any(pair => pair.first == date or pair.second == date)
    })

    period = Period { from, to }
    if dates.size >= 2 and reached(accepted, dates[0]).has_all(Set.of(dates)) {
      fitted = Rate.of(report.history, period)
      expect (fitted.first, fitted.last, fitted.dates)
        == (dates[0], dates[dates.size - 1], dates.size)
    } else {
      expect Rate.of(report.history, period) fails _
    }
  }
}

// Each date of a history has the same warning, which counts the pairs between that history's dates.
fn judge_warnings(report: Report, review: Review) {
  for segment in report.history {
    dates = segment.points.map(point => point.date)
    unchecked = report.unchecked.count(pair => dates.has(pair.second))
    accepted = review.accepted.count((pair, _) => dates.has(pair.second))
    expected = if unchecked > 0 { some(Warning { unchecked, accepted }) } else { none }
    expect dates.all(date => Warning.of(review, date) == expected)
  }
}

fn team_with_seven_dates() -> (Team, Network) {
  (Team { dates: Set.of(days(7)) }, network_with(days(7)))
}

fn pick<T: Copy>(options: [T], choice: u8) -> T? {
  if options.is_empty() { none } else { options[Int(choice) % options.size] }
}

test "every report keeps the rules, whatever arrives and in any order" (
  first_images: List<Image>,
  steps: List<Step>,
) {
  var team = Team {}, network = Network.new()
  for step in first_images.map(image => Step.arrive(image)) + steps + [Step.run(5)] {
    match step {
      :arrive(image) => {
        network.add_date(day(image))
        team.dates.add(day(image))
      }
      :finish_pending(choice, outcome) => if not team.waiting.is_empty() {
        team.finish(edit network, team.waiting[Int(choice) % team.waiting.size], outcome)
      }
      :import_result(a, b, outcome) => if a != b and team.all_pairs().has(pair_of(a, b)) {
        if not team.finished.has(pair_of(a, b)) {
          team.finish(edit network, pair_of(a, b), outcome)
        }
      }
      :repeat_result(choice) => if pick(team.all_results(), choice) is some((pair, comparison)) {
        network.record(pair, comparison)
      }
      :correct(choice, outcome) => if pick(team.finished.keys(), choice) is some(pair) {
        team.correct(edit network, pair, outcome)
      }
      :set_aside(a, b) => if team.dates.has(day(a)) and team.dates.has(day(b)) {
        team.set_aside(edit network, a, b)
      }
      :restore(choice) => if pick(team.items_aside(), choice) is some(item) {
        team.restore(edit network, item)
      }
      :change_standard(standard) => team.adopt(edit network, standard)
      :change_min_chance(min_chance) => team.set_min_chance(edit network, min_chance)
      :run(budget) => team.run(edit network, budget)
    }
  }
}

// Generated steps seldom fill a network, and only a full one has many triangles.
test "a team that finishes every order runs out of work, with each date connected if it can be" (
  outcomes: [Outcome; 21],
  budget: SmallBudget,
) {
  var (team, network) = team_with_seven_dates()
  loop {
    team.run(edit network, budget)
    if team.waiting.is_empty() { break }
    while team.waiting.first() is some(pair) {
      team.finish(edit network, pair, outcomes[team.finished.size])
    }
  }
}

test "a whole archive is judged again under each standard" (outcomes: [Outcome; 21]) {
  var (team, network) = team_with_seven_dates()
  for at, pair in team.all_pairs() { team.finish(edit network, pair, outcomes[at]) }
  for standard in Standard.all {
    team.adopt(edit network, standard)
    team.run(edit network, 5)
  }
}

// A pair that has no outcome is left untried, so the runs have something to order.
test "a full network is judged again as things are set aside, corrected and restored" (
  outcomes: [Outcome?; 21],
  overrulings: [(Image, Image, u8, Outcome); 4],
  min_chance: Percent,
) {
  var (team, network) = team_with_seven_dates()
  for at, pair in team.all_pairs() {
    if outcomes[at] is some(outcome) { team.finish(edit network, pair, outcome) }
  }

  team.set_min_chance(edit network, min_chance)
  for (a, b, choice, outcome) in overrulings {
    team.set_aside(edit network, a, b)
    if pick(team.finished.keys(), choice) is some(pair) {
      team.correct(edit network, pair, outcome)
    }

    team.run(edit network, 1)
  }

  for item in team.items_aside() {
    team.restore(edit network, item)
    team.run(edit network, 1)
  }
}

test "whatever the lowest chance, the report says what it holds back" (
  archive: List<(Image, Image, Outcome)>,
  budget: SmallBudget,
) {
  var (team, network) = team_with_seven_dates()
  for (a, b, outcome) in archive {
    if a != b and team.is_untried(pair_of(a, b)) {
      team.finish(edit network, pair_of(a, b), outcome)
    }
  }

  for tens in reverse 0..11 {
    team.set_min_chance(edit network, 10 * tens)
    team.run(edit network, budget)
  }
}
