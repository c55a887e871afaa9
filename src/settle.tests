import ./stops { Stops }

test "a narrow gap pushes the thumbs in front, and a wide one pulls those behind" {
  rules = Rules { stops: Stops.stepped(0, 100, 5), min_gap: 8, max_gap: 30 }
  expect settle(rules, [0, 10, 70, 40, 50], :up) == [10, 40, 70, 80, 90]
  expect settle(rules, [50, 60, 30, 90, 100], :down) == [10, 20, 30, 60, 90]
  expect settle(rules, [95, 50], :up) is none
}

test "a thumb that's pushed across a wide step pulls its pusher after it" {
  rules = Rules { stops: Stops.listed([0, 1, 2, 50, 51]), min_gap: 1, max_gap: 5 }
  expect settle(rules, [2, 2], :up) == [50, 51]
}
