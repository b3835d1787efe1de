import random

fn total_size(numbers: [F64]) -> F64 {
  var total = 0.0
  for number in numbers { total += number.abs() }

  total
}

fn weighted_sum(weights: [F64], numbers: [F64]) -> F64 {
  var total = 0.0
  for i, weight in weights { total += weight * numbers[i] }

  total
}

test "numbers stay at zero unless a limit needs them" {
  expect smallest_within(2, []) == [0.0, 0.0]
  expect smallest_within(2, [Limit { weights: [1.0, 1.0], low: -1.0, high: 1.0 }]) == [0.0, 0.0]
}

test "the heaviest number does what it can, and the next does the rest" {
  sum = Limit { weights: [1.0, -4.0, 2.0], low: 10.0, high: 20.0 }
  expect smallest_within(3, [sum]) == [0.0, -2.5, 0.0]

  second = Limit { weights: [0.0, 1.0, 0.0], low: -1.0, high: 1.0 }
  expect smallest_within(3, [sum, second]) == [0.0, -1.0, 3.0]
}

test "there's no answer if the limits can't all be kept, though any two can" {
  limits = [
    Limit { weights: [1.0, 0.0], low: 0.0, high: 1.0 },
    Limit { weights: [0.0, 1.0], low: 0.0, high: 1.0 },
    Limit { weights: [1.0, 1.0], low: 2.01, high: 3.0 },
  ]
  expect smallest_within(2, limits) is none
}

type Count = Int where 1 <= it <= 20

// Many of the limits are only just kept, and some leave no room at all.
test "if some numbers keep to the limits, the answer does, and is no larger" (
  count: Count,
  limit_count: Count,
  seed: u32,
) {
  var rng = random.new(Int(seed)), limits = List<Limit>()
  known = List.filled_by(count, _ => F64(rng.between(-9, 9) * rng.below(2)))
  for _ in 0..2 * limit_count {
    var weights =
      List.filled_by(count, _ => F64(rng.between(-1, 1)) * [1.0, rng.float()][rng.below(2)])
    weights[rng.below(count)] = 1.0
    sum = weighted_sum(weights, known)
    limits.push(Limit { weights, low: sum - F64(rng.below(3)), high: sum + F64(rng.below(3)) })
  }

  found = smallest_within(count, limits) else panic("the known numbers would do")
  expect total_size(found) <= total_size(known) + 0.001
  for limit in limits {
    expect limit.low - 0.001 <= weighted_sum(limit.weights, found) <= limit.high + 0.001
  }
}
