import multislider { Event, Notices, Orientation, Point, Rules, Slider, Stops, Track }

import ./helpers { at, brought_to, drag_along, percent, press_and_release }

test "a drag previews each change, and commits once on release" {
  var slider = percent(:block, [20, 60])
  expect slider.handle(:press(at(600))) == Notices {}
  expect slider.handle(:move(at(700))) == Notices { preview: [20, 70] }
  expect slider.handle(:move(at(702))) == Notices {}
  expect slider.handle(:release(at(710))) == Notices { preview: [20, 71], commit: [20, 71] }
  expect slider.handle(each(Event.cancel, :move(at(0)), :release(at(0)))) == Notices {}
  expect slider.handle(:key(:right)).commit == [20, 72]
}

test "a thumb that's pressed off its center doesn't jump" {
  var slider = percent(:block, [20])
  expect drag_along(edit slider, [207, 207, 211, 213, 5000, -5000])
    == [[20], [20], [21], [100], [0]]
}

test "pushed thumbs return as the drag retreats, and go no farther" {
  var slider = percent(:push, [20, 40, 60], min_gap: 5)
  expect drag_along(edit slider, [200, 990, 500, 100, 200])
    == [[90, 95, 100], [50, 55, 60], [10, 40, 60], [20, 40, 60]]
  expect slider.handle(:release(at(200))) == Notices {}
}

test "pulled thumbs return too, but not after the release" {
  var slider = percent(:push, [20, 40], max_gap: 30)
  expect drag_along(edit slider, [400, 900, 450, 800]) == [[60, 90], [20, 45], [50, 80]]
  expect slider.handle(:release(at(800))) == Notices { commit: [50, 80] }
  expect drag_along(edit slider, [800, 600]) == [[50, 60]]
}

test "a passing thumb changes sides when the pointer crosses its neighbor" {
  var slider = percent(:pass, [20, 50], min_gap: 10)
  expect drag_along(edit slider, [200, 499, 501, 499]) == [[40, 50], [60, 50], [40, 50]]
}

test "a press on the track brings the nearest thumb, and drags it from there" {
  var slider = percent(:block, [25, 75])
  (x, expected) = each((0, [0, 75]), (500, [50, 75]), (510, [25, 51]), (2000, [25, 100]))
  expect press_and_release(edit slider, x, x) == brought_to(expected)
}

test "canceling puts every thumb back, with a preview and no commit" {
  var slider = percent(:push, [20, 40])
  expect drag_along(edit slider, [200, 700]) == [[70, 70]]
  expect slider.handle(:cancel) == Notices { preview: [20, 40] }
  expect slider.handle(:release(at(700))) == Notices {}
}

test "a cancel leaves the focus with the thumb that was dragged" {
  var slider = percent(:block, [20, 80])
  expect slider.focus == [0]
  expect drag_along(edit slider, [800, 700]) == [[20, 70]]
  _ = slider.handle(:cancel)
  expect slider.values == [20, 80] and slider.focus == [1]
  expect slider.handle(:key(:left)).commit == [20, 79]
}

test "keys, a second press and a change of focus don't disturb a drag" {
  var slider = percent(:block, [20, 80])
  _ = drag_along(edit slider, [200, 300])
  slider.focus_thumb(1)
  expect slider.handle(each(Event.key(:end), :press(at(800)))) == Notices {}
  expect slider.handle(:release(at(400))).commit == [40, 80]
}

test "the pointer is read along the track, whichever way that runs" {
  (orientation, expected) = each(
    (Orientation.left_to_right, 30),
    (:right_to_left, 70),
    (:top_to_bottom, 90),
    (:bottom_to_top, 10),
  )
  var slider = percent(:block, [50])
  slider.track = Track { start: 100.0, length: 1000.0, orientation }
  expect slider.handle(:press(Point { x: 600.0, y: 600.0 })) == Notices {}
  expect slider.handle(:move(Point { x: 400.0, y: 1000.0 })).preview == [expected]
}

test "a thumb snaps to the listed stop that's nearest on the screen" {
  rules = Rules { stops: Stops.listed([0, 1, 10]) }
  var by_value = Slider(rules, [0], Track { length: 100.0 })
  expect drag_along(edit by_value, [0, 4, 6, 54, 56]) == [[0], [1], [1], [10]]
  var even = Slider(rules, [0], Track { length: 100.0, spacing: :even })
  expect drag_along(edit even, [0, 25, 26, 75, 76]) == [[0], [1], [1], [10]]
}

test "a drag carries on through a resize, and waits while the track has no length" {
  var slider = percent(:block, [20])
  _ = drag_along(edit slider, [200, 300])
  slider.track.length = 0.0
  expect slider.handle(:move(at(900))) == Notices {}
  slider.track.length = 500.0
  expect slider.handle(:release(at(300))).commit == [60]
}

// A box's width, less its padding.
fn inside_box(width: F64) -> F64 { width - 16.0 }

test "a track whose length is negative has none" {
  var slider = percent(:block, [20, 80])
  _ = drag_along(edit slider, [200, 300])
  slider.track.length = inside_box(0.0)
  expect slider.positions() == [0.0, 0.0]
  expect slider.handle(:move(at(500))) == Notices {}
  slider.track.length = 1000.0
  expect slider.handle(:release(at(400))).commit == [40, 80]
}

test "a new slider's track has no length if that's negative, whichever way it runs" {
  track = Track { start: 8.0, length: inside_box(0.0), orientation: each(Orientation.all) }
  var slider = Slider(Rules { stops: Stops.stepped(0, 100) }, [20, 80], track)
  expect slider.positions() == [8.0, 8.0] and slider.position_of(100) == 8.0
  point = Point {}
  expect slider.handle(each(Event.press(point), :adding_press(point), :grab(point))) == Notices {}
  expect not slider.is_dragging()
}

test "when the spacing changes, the held thumb keeps its value and follows at a distance" {
  var slider =
    Slider(Rules { stops: Stops.listed([0, 10, 20, 30, 100]) }, [20], Track { length: 1000.0 })
  expect drag_along(edit slider, [200, 201]) == [[20]]
  slider.track.spacing = :even
  expect slider.handle(:move(at(202))) == Notices {}
  expect slider.positions() == [500.0]
  expect slider.handle(:release(at(450))).commit == [30]
  expect slider.positions() == [750.0]
}
