// A pointer that's exactly on a thumb's edge, on the stack threshold, or midway between two places.

import multislider { Track }

import ./helpers { Replies, at, brought_to, drag_along, dropped_at, percent, press_and_release }

test "a click on a thumb's edge changes nothing, and one beyond it brings the thumb" {
  var slider = percent(:block, [6])
  expect press_and_release(edit slider, 68, 68) == Replies {}
  expect press_and_release(edit slider, 69, 69) == brought_to([7])
}

test "a click on either edge changes nothing on a track that runs upward" {
  var slider = percent(:block, [50])
  slider.track = Track { start: 37.0, length: 1000.0, orientation: :bottom_to_top }
  for y in [529, 545] { expect press_and_release(edit slider, y, y) == Replies {} }
}

test "a press on a stack's edge takes the stack" {
  var slider = percent(:block, [50, 50])
  expect press_and_release(edit slider, 508, 408) == dropped_at([40, 50])
}

test "a press on a thumb's edge takes the thumb, and not the span beside it" {
  var slider = percent(:block, [50, 80])
  slider.controls.drags_spans = true
  expect press_and_release(edit slider, 508, 608) == dropped_at([60, 80])
}

test "with no radius, a press on a stack's center takes it on a reversed track" {
  var slider = percent(:block, [10, 10])
  slider.track.orientation = :right_to_left
  slider.controls.thumb_radius = 0.0
  expect press_and_release(edit slider, 900, 850) == dropped_at([10, 15])
}

test "a twitch picks a thumb from a stack only if it's longer than the threshold" {
  var slider = percent(:block, [50, 50])
  slider.controls.stack_threshold = 3.0
  _ = drag_along(edit slider, [500, 504])
  expect slider.handle(:release(at(400))).commit is none and slider.values == [50, 50]
  _ = drag_along(edit slider, [500, 503])
  expect slider.handle(:release(at(400))).commit == [40, 50]
}

test "a press midway between two thumbs brings the lower one" {
  var slider = percent(:block, [10, 30])
  (x, expected) = each((200, [20, 30]), (201, [10, 20]))
  expect press_and_release(edit slider, x, x) == brought_to(expected)
}

test "a tie goes to the shorter move" {
  var slider = percent(:block, [40])
  expect press_and_release(edit slider, 400, 405) == Replies {}
  expect press_and_release(edit slider, 400, 406) == dropped_at([41])
}
