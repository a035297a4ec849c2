import random
import ./helpers { joint }
import ./span { Cubic }

const limits = joint(2.0, 1.0)

fn constraints_of(demands: [Demand]) -> Constraints {
  var constraints = Constraints.new()
  for demand in demands { constraints.add_joint(demand, limits) }
  constraints
}

fn demand_of(slope: F64, bend: F64, width: F64) -> Demand {
  Demand.over(Cubic { angle: 0.0, slope, bend, twist: 0.0 }, 0.0, width)
}

// The plain version. It narrows the range of exit paces by each acceleration in turn.
fn can_enter(demands: [Demand], entry: F64, max_exit: F64) -> Bool {
  var low = 0.0, high = max_exit
  for demand in demands {
    cap = (limits.max_speed / demand.max_slope).powi(2)
    if entry > cap * demand.entry_room { return false }
    high = min(high, cap * demand.exit_room)
    for each in demand.accelerations {
      if each.per_entry * each.per_exit >= 0.0 {
        turning_cap = limits.max_acceleration / (each.per_entry + each.per_exit).abs()
        if entry > turning_cap { return false }
        high = min(high, turning_cap)
      }

      one = (limits.max_acceleration - each.per_entry * entry) / each.per_exit
      other = (-limits.max_acceleration - each.per_entry * entry) / each.per_exit
      (low, high) = (max(low, min(one, other)), min(high, max(one, other)))
    }
  }

  low <= high
}

// A short step in a bend.
fn random_demands(edit rng: random.Rng) -> List<Demand> {
  List.filled_by(1 + rng.below(7), _ => {
    slope = (0.1 + rng.float()) * [-1.0, 1.0][rng.below(2)]
    demand_of(slope, 8.0 * rng.float() - 4.0, 0.01)
  })
}

test "on a straight line, the pace changes by twice the acceleration times the distance" {
  constraints = constraints_of([demand_of(0.5, 0.0, 0.25), demand_of(-1.0, 0.0, 0.25)])
  expect constraints.fastest_exit(1.0).is_near(1.5, 1e-8)
  expect constraints.fastest_entry(1.0).is_near(1.5, 1e-8)
  expect constraints.fastest_exit(3.9).is_near(4.0, 1e-8)
  expect constraints.fastest_entry(100.0).is_near(4.0, 1e-8)
}

test "a joint that stands still restricts nothing" {
  constraints = constraints_of([demand_of(0.0, 0.0, 0.25)])
  expect constraints.fastest_entry(0.0) == F64.infinity()
  expect constraints.fastest_exit(0.0) == F64.infinity()
}

test "where a joint turns around, the fastest entry doesn't force a halt" {
  constraints = constraints_of([demand_of(-0.01, 2.0, 0.01)])
  entry = constraints.fastest_entry(100.0)
  expect entry.is_near(0.5, 1e-8) and constraints.fastest_exit(entry).is_near(0.5, 1e-8)
}

fn expect_plain_entry(seed: u32) {
  var rng = random.new(seed)
  demands = random_demands(edit rng)
  max_exit = each(0.0, 0.2, 100.0)
  entry = constraints_of(demands).fastest_entry(max_exit)
  expect can_enter(demands, entry, max_exit)
  expect not can_enter(demands, entry * (1.0 + 1e-7), max_exit)
}

test "the fastest entry is the plain version's" (seed: u32) { expect_plain_entry(seed) }

test "the fastest entry is the plain version's when a joint is about to turn around" {
  expect_plain_entry(3082124265)
}

test "from any allowed entry, the fastest exit is within the limits" (seed: u32) {
  var rng = random.new(seed)
  demands = List.filled_by(3, _ => demand_of(rng.float() - 0.5, 8.0 * rng.float() - 4.0, 0.1))
  constraints = constraints_of(demands)
  max_exit = each(0.0, 0.2, 100.0)
  entry = constraints.fastest_entry(max_exit) * each(0.0, 0.5, 1.0)
  exit = min(max_exit, constraints.fastest_exit(entry))
  for demand in demands {
    expect demand.peak_speed(entry, exit) <= limits.max_speed
    expect demand.peak_acceleration(entry, exit) <= limits.max_acceleration
  }
}

test "the slowest exit is within the limits, and none that's any slower is" (seed: u32) {
  var rng = random.new(seed)
  demands = random_demands(edit rng)
  constraints = constraints_of(demands)
  entry = constraints.fastest_entry(each(0.0, 0.2, 100.0)) * each(0.0, 0.5, 1.0)
  exit = constraints.slowest_exit(entry)
  for demand in demands {
    expect demand.peak_speed(entry, exit) <= limits.max_speed
    expect demand.peak_acceleration(entry, exit) <= limits.max_acceleration
  }

  expect exit == 0.0 or not can_enter(demands, entry * (1.0 + 1e-7), exit)
}

test "rounding doesn't break a limit over a very short step" {
  demand = demand_of(0.7, 0.0, each(1e-9, 3e-11, 1e-13))
  constraints = constraints_of([demand])
  pace = F64(each(1..20)) / 3.1
  expect demand.peak_acceleration(pace, constraints.fastest_exit(pace)) <= 1.0
  expect demand.peak_acceleration(constraints.fastest_entry(pace), pace) <= 1.0
  expect demand.peak_acceleration(pace, constraints.slowest_exit(pace)) <= 1.0
}
