import multislider { Meeting, Notices, Rules, Slider, Stops, Track }

import ./helpers { at, drag_along, dropped_at, percent, press_and_release }

// Drags the span from 10 to 30 toward a thumb at 60, past it, and back.
fn there_and_back(meeting: Meeting) -> List<List<Int>> {
  var slider = percent(meeting, [10, 30, 60], min_gap: 5)
  slider.controls.drags_spans = true
  drag_along(edit slider, [200, 600, 2000, 200])
}

expect there_and_back(:block) == [[35, 55, 60], [35, 55, 60], [10, 30, 60]]
expect there_and_back(:push) == [[50, 70, 75], [75, 95, 100], [10, 30, 60]]
expect there_and_back(:pass) == [[50, 70, 60], [80, 100, 60], [10, 30, 60]]

test "a press on a thumb or outside every span still moves one thumb" {
  var slider = percent(:block, [20, 40])
  slider.controls.drags_spans = true
  expect drag_along(edit slider, [each(398, 700), 798]) == [[20, 80]]
}

test "stacks at a span's ends go with it, and keys then move the same span" {
  var slider = percent(:block, [20, 20, 40, 40])
  slider.controls.drags_spans = true
  expect press_and_release(edit slider, 300, 400) == dropped_at([30, 30, 50, 50])
  expect slider.handle(:key(:left)).commit == [29, 29, 49, 49]
}

test "a handle of the author's own drags the span between any two thumbs" {
  var slider = percent(:block, [10, 20, 30, 90])
  slider.focus_span(0, 2)
  expect press_and_release(edit slider, 200, 450, :grab) == dropped_at([35, 45, 55, 90])
}

test "on uneven stops a span keeps its count of steps, and stops before it grows too wide" {
  rules = Rules { stops: Stops.listed([0, 10, 20, 50, 100]), max_gap: 30 }
  var slider = Slider(rules, [0, 10], Track { length: 400.0, spacing: :even })
  slider.controls.drags_spans = true
  expect drag_along(edit slider, [50, 150, 250, 350]) == [[10, 20], [20, 50], [20, 50]]
}

// Without the middle thumb, the span would be too wide at each of a quadrillion stops in turn.
test "a focused span takes in a thumb that new values put between its ends" {
  last = 1_000_000_000_000_000
  rules = Rules { stops: Stops.stepped(0, last), max_gap: 10, meeting: :pass }
  var slider = Slider(rules, [0, 10, 20], Track { length: 400.0 })
  slider.focus_span(0, 1)
  slider.set_values([0, 20, 10])
  expect slider.handle(:key(:end)).commit == [last - 20, last, last - 10]
}

// Without the middle thumb, the search would try each of a hundred trillion stops in turn.
test "a span that's focused during a drag takes in a thumb that a cancel puts between its ends" {
  unit = 10_000_000_000_000
  rules = Rules { stops: Stops.stepped(0, 100 * unit), max_gap: 10 * unit, meeting: :pass }
  var slider = Slider(rules, [0, 20 * unit, 10 * unit], Track { length: 1000.0 })
  expect drag_along(edit slider, [200, 50]) == [[0, 5 * unit, 10 * unit]]
  slider.focus_span(0, 1)
  _ = slider.handle(:cancel)
  expect slider.handle(:key(:end)).commit == [80 * unit, 100 * unit, 90 * unit]
}

// Moves the span of the first two thumbs around the third, which doesn't join it.
fn around_a_thumb(values: [Int]) -> Slider {
  var slider = percent(:pass, values)
  slider.focus_span(0, 1)
  for _ in 0..3 { _ = slider.handle(:key(:page_up)) }
  slider
}

test "a cancel leaves the span that the drag holds as it is, even if it was given the focus again" {
  var slider = around_a_thumb([10, 30, 50])
  _ = slider.handle(:grab(at(500)))
  expect slider.handle(:move(at(200))).preview == [10, 30, 50]
  slider.focus_span(0, 1)
  expect slider.handle(:cancel) == Notices { preview: [40, 60, 50] }
  expect slider.focus == [0, 1]
}

test "after new values, a focused span has even a thumb that was between its ends already" {
  var slider = around_a_thumb([10, 30, 50, 90])
  slider.set_values([40, 60, 50, 95])
  expect slider.focus == [0, 2, 1]
}

test "new values can take a thumb out of a focused span, and a new count resets the focus" {
  var slider = percent(:pass, [10, 20, 30])
  slider.focus_span(0, 2)
  slider.set_values([10, 40, 30])
  expect slider.focus == [0, 2]
  expect slider.handle(:key(:right)).commit == [11, 40, 31]
  slider.set_values([60, 5])
  expect slider.focus == [0]
}

test "a pressed span leaves behind a thumb that only looks stacked on its end" {
  rules = Rules { stops: Stops.stepped(0, 10_000) }
  var slider = Slider(rules, [2000, 5000, 5001], Track { length: 1000.0 })
  slider.controls.drags_spans = true
  expect drag_along(edit slider, [350, 550]) == [[2001, 5001, 5001]]
}
