import random

fn hourly(changed: Int, unchanged: Int) -> List<Comparison> {
  List.filled(changed, Comparison { gap: 1h, changed: true })
    + List.filled(unchanged, Comparison { gap: 1h, changed: false })
}

fn estimate(comparisons: [Comparison]) -> Duration {
  half_life(comparisons) else panic("there are comparisons")
}

test "there's no estimate without a comparison" { expect half_life([]) is none }

test "even gaps give the textbook answer" {
  changed = each(0..6)
  unchanged = each(1..6)
  chance_unchanged = (F64(unchanged) + 0.5) / (F64(changed + unchanged) + 1.0)
  expected_seconds = -3600.0 / chance_unchanged.log2()
  expect (estimate(hourly(changed, unchanged)).float_seconds() - expected_seconds).abs() < 0.5
}

test "a page that has always changed is faster than its visits, and one that never has is slower" {
  expect (estimate(hourly(1, 0)) - 30m).abs() < 1s
  expect estimate(hourly(20, 0)) < 12m
  expect estimate(hourly(0, 20)) > 24h
}

test "a change after a long outage says little" {
  outage = Comparison { gap: 24h * 60, changed: true }
  expect (estimate(hourly(10, 10) + [outage]) - 1h).abs() < 1s
}

test "it finds the true half-life from uneven gaps" {
  truth = each(20m, 6h, 24h * 40)
  var rng = random.new(7)
  comparisons = List.filled_by(2000, _ => {
    half_lives = 0.1 + 3.0 * rng.float()
    gap = Duration.from_float_seconds(truth.float_seconds() * half_lives) else panic("in range")
    Comparison { gap, changed: rng.float() > (-half_lives).exp2() }
  })

  expect (estimate(comparisons) - truth).abs() < truth / 10
}

test "finding a change never makes a page look slower than finding none" (
  earlier: List<Comparison>,
  gap: Duration,
) {
  expect estimate(earlier + [Comparison { gap, changed: true }])
    <= estimate(earlier + [Comparison { gap, changed: false }])
}
