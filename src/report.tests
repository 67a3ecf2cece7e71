// Plays out a team's runs, and judges each report by the spec's words.
import ./pair { Comparison, Millimeters }
import ./plan
import ./samples { Image, day, pair_of, reached }

type Outcome = right | slightly_off | cycle_too_high | cycle_too_low | poor | no_number
type SmallBudget = Int where 0 <= it <= 5

type Step =
  | arrive(Image)
  | finish_pending(u8, Outcome)
  | import_result(Image, Image, Outcome)
  | run(SmallBudget)

// What the team knows, kept apart from the program's own records.
data Team {
  dates: Set<Date> = Set(),
  waiting: List<Pair> = [],
  finished: Set<Pair> = Set(),
  worked: Map<Pair, Int> = Map(),
}

table error_of(outcome: Outcome) -> Int {
  :slightly_off   => 3
  :cycle_too_high => 28
  :cycle_too_low  => -28
  else            => 0
}

fn Team.finish(edit self, edit network: Network, pair: Pair, outcome: Outcome) {
  movement = -pair.gap_days() + error_of(outcome)
  network.record(pair, match outcome {
    :poor => Comparison { quality: 0.1, movement: Millimeters(movement) }
    :no_number => Comparison { quality: 0.9, movement: none }
    else => Comparison { quality: 0.7, movement: Millimeters(movement) }
  })

  @waiting.retain(other => other != pair)
  @finished.add(pair)
  if outcome is not :poor | :no_number { @worked[pair] = movement }
}

fn Team.is_untried(self, pair: Pair) -> Bool { not @finished.has(pair) and not @waiting.has(pair) }

fn Team.all_pairs(self) -> List<Pair> {
  dates = @dates.keys()
  dates.flat_map(first => dates
    .filter(second => first < second)
    .map(second => Pair { first, second }))
}

fn Team.failed_triangles(self) -> List<List<Pair>> {
  var found = List<List<Pair>>()
  for early, first_movement in @worked {
    for late, second_movement in @worked {
      if early.second != late.first { continue }
      whole = Pair { first: early.first, second: late.second }
      direct = @worked.get(whole) else continue
      if (first_movement + second_movement - direct).abs() > 5 { found.push([early, late, whole]) }
    }
  }

  found
}

fn Team.judge_history(self, report: Report, accepted: [Pair]) {
  var expected = List<List<Date>>()
  for start in @dates.keys().sorted() {
    members = reached(accepted, start).keys().sorted()
    if members[0] == start { expected.push(members) }
  }

  expect report.history.map(segment => segment.points.map(point => point.date))
    == expected.filter(members => members.size > 1)
  expect report.unconnected == expected.filter(members => members.size == 1).map(alone => alone[0])
}

fn Team.judge_orders(edit self, report: Report, accepted: [Pair], budget: Int) {
  expect report.next.size <= budget
  expect Set.of(report.pending) == Set.of(@waiting)
  for order in report.next {
    expect @is_untried(order.pair) and @all_pairs().has(order.pair)
    joining = @joining_pairs(accepted)
    expect if order.reason is :reconnect { joining.has(order.pair) } else { joining.is_empty() }
    if order.reason is :check { expect @completes_triangle(order.pair) }
    @waiting.push(order.pair)
  }

  expect report.next.size == budget or @joining_pairs(accepted).is_empty()
}

fn Team.joining_pairs(self, accepted: [Pair]) -> List<Pair> {
  @all_pairs().filter(pair => {
    @is_untried(pair) and not reached(accepted + @waiting, pair.first).has(pair.second)
  })
}

fn Team.completes_triangle(self, pair: Pair) -> Bool {
  live = @worked.keys() + @waiting
  @dates.any(third => {
    [pair.first, pair.second].all(end => end != third and live.has(Pair.between(end, third)))
  })
}

fn Team.run(edit self, edit network: Network, budget: SmallBudget) {
  batch = plan.order_batch(edit network, budget)
  report = Report.of(network, batch)
  suspects = report.suspects.map(suspect => suspect.pair)
  accepted = @worked.keys().filter(pair => not suspects.has(pair))
  failed = @failed_triangles()
  expect failed.all(sides => sides.any(side => suspects.has(side)))
  expect suspects.all(suspect => failed.any(sides => sides.has(suspect)))
  @judge_history(report, accepted)
  @judge_orders(report, accepted, budget)
  expect report.counts == Counts {
    dates: @dates.size,
    accepted: accepted.size,
    unchecked: accepted.count(pair => not Team { ..self, waiting: [] }.completes_triangle(pair)),
    suspect: suspects.size,
    failed: @finished.size - @worked.size,
    pending: @waiting.size,
  }

  network = json.decode_saved<Network>(json.encode(network))
}

test "every report keeps the rules, whatever arrives and in any order" (
  first_images: List<Image>,
  steps: List<Step>,
) {
  var team = Team {}, network = Network.new()
  for step in first_images.map(image => Step.arrive(image)) + steps + [Step.run(5)] {
    match step {
      :arrive(image) => {
        network.add_date(day(image))
        team.dates.add(day(image))
      }
      :finish_pending(choice, outcome) => if not team.waiting.is_empty() {
        team.finish(edit network, team.waiting[Int(choice) % team.waiting.size], outcome)
      }
      :import_result(a, b, outcome) => if a != b and team.all_pairs().has(pair_of(a, b)) {
        if not team.finished.has(pair_of(a, b)) {
          team.finish(edit network, pair_of(a, b), outcome)
        }
      }
      :run(budget) => team.run(edit network, budget)
    }
  }
}

// Generated steps seldom fill a network, and only a full one has many triangles.
test "a team that finishes every order runs out of work, with each date connected if it can be" (
  outcomes: [Outcome; 21],
  budget: SmallBudget,
) {
  var team = Team { dates: Set.of(samples.days(7)) }, network = Network.new()
  for date in team.dates { network.add_date(date) }
  loop {
    team.run(edit network, budget)
    if team.waiting.is_empty() { break }
    while team.waiting.first() is some(pair) {
      team.finish(edit network, pair, outcomes[team.finished.size])
    }
  }
}
