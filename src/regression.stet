// Logistic regression: finds the effect that each feature has on the log odds of a trial working.
// A standard normal prior holds an effect back where there are few trials.
//
// The effects are all moved together, by Newton's method. Features overlap, as a season does with
// its months, so moving one at a time would take about as many rounds as there are trials.
import math { dot }

// `features` are indexes into the effects.
pub data Trial { has_worked: Bool, prior_log_odds: F64, features: List<Int> }

// Because of the prior, the effects are no further from the best ones than the slope is from zero.
const precision = 0.00001

pub fn chance_from(log_odds: F64) -> F64 { 1 / (1 + (-log_odds).exp()) }

pub fn best_effects(feature_count: Size, trials: [Trial]) -> List<F64> {
  var estimate = Estimate.of(List.filled(feature_count, F64(0)), trials)
  while length(estimate.slope) > precision { estimate = estimate.improved(trials) }
  estimate.effects
}

// The effects that have been reached so far. `slope` is that of the log posterior, for each effect.
// `variances` are those of the trials.
data Estimate { effects: List<F64>, slope: List<F64>, variances: List<F64> }

fn Estimate.of(take effects: List<F64>, trials: [Trial]) -> Estimate {
  var slope = effects.map(effect => -effect), variances = List<F64>()
  for trial in trials {
    chance = chance_from(trial.prior_log_odds + trial.sum_of(effects))
    surprise = (if trial.has_worked { 1.0 } else { 0.0 }) - chance
    for feature in trial.features { slope[feature] += surprise }
    variances.push(chance * (1 - chance))
  }

  Estimate { effects, slope, variances }
}

// A whole step can overshoot, so it's halved until the slope has come down in proportion to it.
fn Estimate.improved(self, trials: [Trial]) -> Estimate {
  step = @newton_step(trials)
  var share = 1.0
  while share > F64.epsilon() {
    moved = Estimate.of(plus(@effects, share, step), trials)
    if length(moved.slope) < (1 - share / 4) * length(@slope) { return moved }
    share /= 2
  }

  panic("a short enough step always lessens the slope")
}

// Finds a step that would leave a tenth of the slope if the curvature stayed as it is, by
// conjugate gradients.
fn Estimate.newton_step(self, trials: [Trial]) -> List<F64> {
  var step = List.filled(@slope.size, F64(0)), left = copy @slope, direction = copy @slope
  while length(left) > length(@slope) / 10 {
    drop = @slope_drop(direction, trials)
    before = dot(left, left)
    distance = before / dot(direction, drop)
    step = plus(step, distance, direction)
    left = plus(left, -distance, drop)
    direction = plus(left, dot(left, left) / before, direction)
  }

  step
}

// How fast the slope falls as the effects move in this direction.
fn Estimate.slope_drop(self, direction: [F64], trials: [Trial]) -> List<F64> {
  var drop = copy direction
  for at, trial in trials {
    change = @variances[at] * trial.sum_of(direction)
    for feature in trial.features { drop[feature] += change }
  }

  drop
}

fn Trial.sum_of(self, effects: [F64]) -> F64 { math.sum_of(@features, feature => effects[feature]) }

fn plus(start: [F64], times: F64, step: [F64]) -> List<F64> {
  List.filled_by(start.size, at => start[at] + times * step[at])
}

fn length(vector: [F64]) -> F64 { dot(vector, vector).sqrt() }
