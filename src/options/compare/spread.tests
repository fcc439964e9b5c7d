expect Spread.of([0.5]) == Spread { median: 0.5, scatter: 0 }
expect Spread.of([0.5, 0.496, 1.8, 0.506, 0.502]) == Spread { median: 0.502, scatter: 0.004 }

test "of two middle values, the higher is taken" {
  expect Spread.of([-0.91, -0.92]) == Spread { median: -0.91, scatter: 0.01 }
  expect Spread.of([11, 12, 11, 12]) == Spread { median: 12, scatter: 1 }
  expect Spread.of([100, -100]) == Spread { median: 100, scatter: 200 }
}

test "an outlier is beyond both 0.100 and five times the scatter" {
  (scatter, limit): (Distance, Distance) = each((0, 0.1), (0.02, 0.1), (0.021, 0.105), (1, 5))
  spread = Spread { median: 11, scatter }
  sign = each(1, -1)
  expect not spread.is_outlier(11 + limit * sign)
  expect spread.is_outlier(11 + (limit + 0.001) * sign)
}

expect not Spread { median: 11, scatter: 0.1 }.is_wide()
expect Spread { median: 11, scatter: 0.101 }.is_wide()
