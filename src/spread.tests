expect Spread.of([0.5]) == Spread { median: 0.5, scatter: 0 }
expect Spread.of([0.5, 0.496, 1.8, 0.506, 0.502]) == Spread { median: 0.502, scatter: 0.004 }

test "of two middle values, the higher is taken" {
  expect Spread.of([-0.91, -0.92]) == Spread { median: -0.91, scatter: 0.01 }
  expect Spread.of([11, 12, 11, 12]) == Spread { median: 12, scatter: 1 }
  expect Spread.of([100, -100]) == Spread { median: 100, scatter: 200 }
}
