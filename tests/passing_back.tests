// Values that are set during a drag, as when a page passes each preview back.

import multislider { Event, Notices, Slider }

import ./helpers { at, drag_along, percent }

// Pushes [20, 50] to [70, 80], and doesn't let go.
fn in_mid_push() -> Slider {
  var slider = percent(:push, [20, 50], min_gap: 10)
  _ = slider.handle(:press(at(200)))
  expect slider.handle(:move(at(700))) == Notices { preview: [70, 80] }
  slider
}

test "a drag goes on after its preview is passed back" {
  var slider = in_mid_push()
  slider.set_values([70, 80])
  expect slider.is_dragging() and slider.committed == [20, 50]
  (end, expected) = each(
    (Event.release(at(250)), Notices { preview: [25, 50], commit: [25, 50] }),
    (Event.cancel, Notices { preview: [20, 50] }),
  )
  expect slider.handle(end) == expected
}

test "any values but those that are showing end a drag, even the committed ones" {
  var slider = in_mid_push()
  slider.set_values([20, 50])
  expect not slider.is_dragging()
  expect slider.handle(:release(at(250))) == Notices {}
  expect slider.values == [20, 50]
}

test "a preview that's passed back late ends the drag, and no commit comes" {
  var slider = percent(:block, [20, 80])
  previews = drag_along(edit slider, [200, 300, 400])
  slider.set_values(previews[0])
  expect slider.handle(:release(at(500))) == Notices {}
  expect slider.committed == [30, 80]
}

test "the values that are showing end a drag if they're in another order" {
  var slider = percent(:pass, [20, 50])
  expect drag_along(edit slider, [200, 700]) == [[70, 50]]
  slider.set_values([50, 70])
  expect not slider.is_dragging() and slider.committed == [50, 70]
}

test "new values that are refused don't disturb a drag" {
  var slider = percent(:block, [20, 80])
  _ = drag_along(edit slider, [800, 700])
  expect slider.set_values([101]) fails :not_a_stop(101)
  expect slider.handle(:release(at(600))).commit == [20, 60]
}

test "thumbs can be added and removed, even the one that's being dragged" {
  var slider = percent(:block, [20, 80])
  slider.set_values([20, 50, 80])
  expect drag_along(edit slider, [800, 0]) == [[20, 50, 50]]
  slider.set_values([30])
  expect slider.handle(:release(at(0))) == Notices {}
  expect slider.handle(:key(:right)).commit == [31]
}
