import multislider { Meeting, Notices, Point, Rules, Slider, Stops, Track }

import ./helpers { Replies, at, drag_along, dropped_at, percent, press_and_release }

test "the first direction takes a thumb from that side of the stack" {
  var slider = percent(each(Meeting.all), [50, 50, 50])
  press = each(493, 500, 507)
  (travel, expected, thumb) = each((100, [50, 50, 60], 2), (-100, [40, 50, 50], 0))
  expect drag_along(edit slider, [press, press + travel])[0] == expected
  expect slider.focus == [Size(thumb)]
}

fn up_and_then_down(meeting: Meeting) -> List<Int> {
  var slider = percent(meeting, [50, 50])
  drag_along(edit slider, [500, 501, 300])[1]
}

test "the choice lasts for the whole drag, even if the first move was less than a step" {
  expect up_and_then_down(:block) == [50, 50]
  expect up_and_then_down(:push) == [30, 30]
  expect up_and_then_down(:pass) == [50, 30]
}

test "a move across the track chooses nothing" {
  var slider = percent(:block, [50, 50])
  _ = slider.handle(:press(at(500)))
  expect slider.handle(:move(Point { x: 500.0, y: 40.0 })) == Notices {}
  expect slider.handle(:move(at(each(400, 600)))).preview is not none
}

test "a move within the threshold chooses nothing" {
  var slider = percent(:block, [50, 50])
  slider.controls.stack_threshold = 3.0
  expect drag_along(edit slider, [500, 502, 300]) == [[50, 50], [30, 50]]
}

test "a stack at either end comes apart after a move off the track" {
  var top = percent(each(Meeting.all), [100, 100]), bottom = percent(top.rules.meeting, [0, 0])
  expect drag_along(edit top, [1000, 1020, 900]) == [[100, 100], [90, 100]]
  expect drag_along(edit bottom, [0, -20, 100]) == [[0, 0], [0, 10]]
}

test "on a reversed track, dragging left takes the higher thumb" {
  var slider = percent(:block, [50, 50])
  slider.track.orientation = :right_to_left
  expect drag_along(edit slider, [500, 400]) == [[50, 60]]
}

test "thumbs that are less than a pixel apart are a stack" {
  rules = Rules { stops: Stops.stepped(0, 100_000), min_gap: 1 }
  var slider = Slider(rules, [50_000, 50_001], Track { length: 100.0 })
  expect drag_along(edit slider, [48, 58]) == [[50_000, 60_001]]
}

test "a press beside a stack brings the thumb from that side" {
  var slider = percent(each(Meeting.all), [50, 50])
  (x, expected) = each((200, [20, 50]), (800, [50, 80]))
  _ = slider.handle(:press(at(x)))
  expect slider.values == expected
}

test "if all of a stack can move, a click focuses its highest thumb, unless one has the focus" {
  var slider = percent(:pass, [10, 50, 50])
  (focused, expected) = each((0, [10, 50, 49]), (1, [10, 49, 50]))
  slider.focus_thumb(focused)
  expect press_and_release(edit slider, 500, 500) == Replies {}
  expect slider.handle(:key(:left)).commit == expected
}

test "a click on a stack passes over a thumb that can't move, even if it had the focus" {
  var slider = percent(:block, [10, 100, 100])
  slider.focus_thumb(each(0, 1, 2))
  expect press_and_release(edit slider, 1000, 1000) == Replies {}
  expect slider.focus == [1]
  if each(false, true) {
    expect press_and_release(edit slider, 1000, 900, :grab) == dropped_at([10, 90, 100])
  } else {
    expect slider.handle(:key(:left)) == Notices { preview: [10, 99, 100], commit: [10, 99, 100] }
  }
}

test "a click takes the focus from a thumb that's hemmed in by its stack" {
  var slider = percent(:block, [50, 50, 50])
  slider.focus_thumb(1)
  expect press_and_release(edit slider, 500, 500) == Replies {}
  expect slider.focus == [2]
}

test "a thumb that can move one way keeps the focus, and keys don't move its neighbor" {
  var slider = percent(:block, [50, 50, 50])
  expect press_and_release(edit slider, 500, 500) == Replies {}
  expect slider.focus == [0]
  expect slider.handle(:key(:right)) == Notices {}
}

test "if no thumb of a stack can move, the highest gets the focus, unless one of them has it" {
  var slider = percent(:block, [50, 50, 50], max_gap: 0)
  (last_focused, expected) = each((0, 0), (1, 2))
  slider.focus_span(0, last_focused)
  expect press_and_release(edit slider, 500, 500) == Replies {}
  expect slider.focus == [Size(expected)]
}

test "a press that just misses a stack at the track's end can still part it" {
  (stack, press, release, expected) = each((100, 1010, 510, [50, 100]), (0, -10, 490, [0, 50]))
  var slider = percent(each(Meeting.all), [stack, stack])
  expect press_and_release(edit slider, press, release) == dropped_at(expected)
}

test "a press that just misses a stack can part it on a track that runs upward" {
  var slider = percent(:block, [100, 100])
  slider.track.orientation = :bottom_to_top
  expect press_and_release(edit slider, -10, 490) == dropped_at([50, 100])
}

test "where spans can be dragged, a near miss takes a stack only from outside every span" {
  var slider = percent(:block, [20, 100, 100])
  slider.controls.drags_spans = true
  (press, focus, release, expected) =
    each((1010, List<Size>() + [1], 510, [20, 50, 100]), (990, [0, 1, 2], 890, [10, 90, 90]))
  _ = slider.handle(:press(at(press)))
  expect slider.focus == focus
  expect slider.handle(:release(at(release))).commit == expected
}

test "a click that just misses a stack gives the focus to a thumb that can move" {
  var slider = percent(:block, [100, 100])
  slider.focus_thumb(each(0, 1))
  expect press_and_release(edit slider, 1010, 1010) == Replies {}
  expect slider.focus == [0]
  expect slider.handle(:key(:left)).commit == [99, 100]
}

fn up_to(last: Int, values: [Int]) -> Slider {
  Slider(Rules { stops: Stops.stepped(0, last) }, values, Track { length: 1000.0 })
}

test "on coarse stops, a press that's too near a stack to bring a thumb can part it either way" {
  var slider = up_to(5, [2, 2])
  (release, expected) = each((9, [0, 2]), (809, [2, 4]))
  expect press_and_release(edit slider, 409, release) == dropped_at(expected)
}

test "after a near miss, the threshold and the drag are measured from where the pointer went down" {
  var slider = up_to(5, [2, 2])
  slider.controls.stack_threshold = 3.0
  expect drag_along(edit slider, [490, 493, 390, 389]) == [[2, 2], [2, 2], [1, 2]]
}

test "a press that does bring a thumb from a stack holds that one" {
  var slider = up_to(5, [2, 2])
  expect press_and_release(edit slider, 600, 0)
    == Replies { press: Notices { preview: [2, 3] }, release: Notices { preview: [2, 2] } }
}

test "a missed stack has the thumbs within the radius of the nearest, and a lone thumb is none" {
  (lower, expected) =
    each((9999, [4999, 10_000]), (9920, [4920, 10_000]), (9919, [9919, 9919]), (2000, [2000, 5100]))
  var slider = up_to(10_000, [lower, 10_000])
  expect press_and_release(edit slider, 1010, 510) == dropped_at(expected)
}

test "an adding press that just misses a stack adds a thumb, or else begins no drag" {
  var slider = up_to(5, [2, 2])
  expect slider.handle(:adding_press(at(409))) == Notices { preview: [2, 2, 2], added: 2 }

  slider = Slider(Rules { stops: Stops.stepped(0, 1000), min_gap: 5 }, [995, 1000], slider.track)
  expect slider.handle(:adding_press(at(1010))) == Notices {}
  expect not slider.is_dragging()
}
