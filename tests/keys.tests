import multislider { Keystroke, Meeting, Notices, Orientation }

import ./helpers { percent }

// Where left, right, up, down, page_up, page_down, home and end each take a thumb from 50.
fn after_each_key(orientation: Orientation) -> List<Int> {
  Keystroke.all.map(key => {
    var slider = percent(:block, [50])
    slider.track.orientation = orientation
    _ = slider.handle(:key(key))
    slider.values[0]
  })
}

expect after_each_key(:left_to_right) == [49, 51, 51, 49, 60, 40, 0, 100]
expect after_each_key(:right_to_left) == [51, 49, 51, 49, 60, 40, 0, 100]
expect after_each_key(:bottom_to_top) == [49, 51, 51, 49, 60, 40, 0, 100]
expect after_each_key(:top_to_bottom) == [49, 51, 49, 51, 60, 40, 0, 100]

test "a key previews and commits at once, unless it moves nothing" {
  var slider = percent(:block, [20, 25])
  expect slider.handle(:key(:page_up)) == Notices { preview: [25, 25], commit: [25, 25] }
  expect slider.handle(:key(:right)) == Notices {}
}

test "with a page of no steps, Page Up and Page Down do nothing, and an arrow still moves" {
  var slider = percent(:block, [50])
  slider.controls.page_steps = 0
  expect slider.handle(:key(:page_up)) == Notices {}
  expect slider.handle(:key(:page_down)) == Notices {}
  expect slider.handle(:key(:right)).commit == [51]
}

test "a thumb that a key pushed stays where it was pushed" {
  var slider = percent(:push, [20, 25], min_gap: 5)
  expect slider.handle(:key(:end)).commit == [95, 100]
  expect slider.handle(:key(:left)).commit == [94, 100]
}

test "an arrow jumps over a neighbor and its gaps, and the focus follows the thumb" {
  var slider = percent(:pass, [20, 25], min_gap: 5)
  expect slider.handle(:key(:right)).commit == [30, 25]
  expect slider.handle(:key(:left)).commit == [20, 25]
}

test "keys separate a stack by moving the thumb that has the focus" {
  var slider = percent(each(Meeting.all), [50, 50])
  slider.focus_thumb(1)
  slider.controls.page_steps = 3
  expect slider.handle(:key(:page_up)).commit == [50, 53]
}

test "keys move a span with all the thumbs in it" {
  var slider = percent(:block, [10, 20, 30, 60])
  slider.focus_span(2, 0)
  expect slider.handle(:key(:end)).commit == [40, 50, 60, 60]
}

test "a span doesn't pick up a thumb that it's passing" {
  var slider = percent(:pass, [35, 10, 30])
  slider.focus_span(1, 2)
  expect slider.handle(:key(:page_up)).commit == [35, 20, 40]
  expect slider.handle(:key(:page_up)).commit == [35, 30, 50]
}
