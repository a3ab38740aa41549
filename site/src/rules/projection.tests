test "what one lot misses isn't made up later, and the next lot starts where it stopped" {
  queue = [
    Waiting { remaining: 100, reach: 60 },
    Waiting { remaining: 30, reach: 100 },
    Waiting { remaining: 50, reach: 120 },
  ]

  expect project(queue) == [
    Projection { ahead: 0, exported: 60, overstays: 40, to_clear: 40 },
    Projection { ahead: 60, exported: 30, overstays: 0, to_clear: 0 },
    Projection { ahead: 90, exported: 30, overstays: 20, to_clear: 60 },
  ]
}

expect project([]).is_empty()
expect pieces_holding(10, 2.5) == 4 and pieces_holding(10.0001, 2.5) == 5
