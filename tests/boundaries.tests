// A pointer that's exactly on a thumb's edge, on the stack threshold, or midway between two places.

import multislider { Notices, Point, Slider, Track }

import ./helpers { at, percent }

// Presses at the first x, moves along the path and releases at its end. Returns what's committed.
fn commit_of(edit slider: Slider, path: [Int]) -> List<Int>? {
  _ = slider.handle(:press(at(path[0])))
  for x in path[1..path.size - 1] { _ = slider.handle(:move(at(x))) }
  slider.handle(:release(at(path[path.size - 1]))).commit
}

fn expect_no_notices(edit slider: Slider, press: Point, release: Point) {
  before = copy slider.values
  expect slider.handle(:press(press)) == Notices {}
  expect slider.handle(:release(release)) == Notices {}
  expect slider.values == before
}

test "a click on a thumb's edge changes nothing, and one beyond it brings the thumb" {
  var slider = percent(:block, [6])
  expect_no_notices(edit slider, at(68), at(68))
  expect commit_of(edit slider, [69, 69]) == [7]
}

test "a click on either edge changes nothing on a track that runs upward" {
  var slider = percent(:block, [50])
  slider.track = Track { start: 37.0, length: 1000.0, orientation: :bottom_to_top }
  for y in [529.0, 545.0] { expect_no_notices(edit slider, Point { y }, Point { y }) }
}

test "a press on a stack's edge takes the stack" {
  var slider = percent(:block, [50, 50])
  expect commit_of(edit slider, [508, 408]) == [40, 50]
}

test "a press on a thumb's edge takes the thumb, and not the span beside it" {
  var slider = percent(:block, [50, 80])
  slider.controls.drags_spans = true
  expect commit_of(edit slider, [508, 608]) == [60, 80]
}

test "with no radius, a press on a stack's center takes it on a reversed track" {
  var slider = percent(:block, [10, 10])
  slider.track.orientation = :right_to_left
  slider.controls.thumb_radius = 0.0
  expect commit_of(edit slider, [900, 850]) == [10, 15]
}

test "a twitch picks a thumb from a stack only if it's longer than the threshold" {
  var slider = percent(:block, [50, 50])
  slider.controls.stack_threshold = 3.0
  expect commit_of(edit slider, [500, 504, 400]) is none and slider.values == [50, 50]
  expect commit_of(edit slider, [500, 503, 400]) == [40, 50]
}

test "a press midway between two thumbs brings the lower one" {
  var slider = percent(:block, [10, 30])
  (x, expected) = each((200, [20, 30]), (201, [10, 20]))
  expect commit_of(edit slider, [x, x]) == expected
}

test "a tie goes to the shorter move" {
  var slider = percent(:block, [40])
  expect_no_notices(edit slider, at(400), at(405))
  expect commit_of(edit slider, [400, 406]) == [41]
}
