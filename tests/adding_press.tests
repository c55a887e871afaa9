import multislider { Event, Notices, Orientation, Point, Rules, Slider, Stops, Track }

import ./helpers { Replies, at, drag_along, dropped_at, edited, percent, press_and_release }

// Adds a thumb between [20, 50], pushes the upper one with it, and doesn't let go.
fn holding_new_thumb() -> Slider {
  var slider = percent(:push, [20, 50], min_gap: 10)
  expect slider.handle(:adding_press(at(350))) == Notices { preview: [20, 35, 50], added: 1 }
  expect slider.committed == [20, 50] and slider.focus == [1]
  expect slider.handle(:move(at(700))) == Notices { preview: [20, 70, 80] }
  slider
}

test "an adding press's thumb is dragged, and committed by the release" {
  var slider = holding_new_thumb()
  slider.set_values([20, 70, 80])
  expect slider.is_dragging()
  expect slider.type_value(0, 10) fails :dragging
  expect slider.add_thumb(0) fails :dragging
  expect slider.remove_thumb(1) fails :dragging
  expect press_and_release(edit slider, 0, 300, :adding_press) == dropped_at([20, 30, 50])
}

test "a cancel takes the new thumb away, puts the others back and commits nothing" {
  var slider = holding_new_thumb()
  expect slider.handle(:cancel) == Notices { preview: [20, 50], removed: 1 }
  expect slider.focus == [0] and slider.committed == [20, 50]
  expect slider.handle(:cancel) == Notices {}
}

test "canceling a new thumb leaves the focus with any others that have it" {
  var slider = holding_new_thumb()
  slider.focus_span(each(1, 2), 2)
  _ = slider.handle(:cancel)
  expect slider.focus == [1]
}

test "a canceled new thumb's focus goes to the next lower thumb from where it's showing" {
  var slider = percent(:pass, [20, 50])
  expect slider.handle(:adding_press(at(350))).added == 2
  _ = slider.handle(:move(at(700)))
  expect slider.handle(:cancel) == Notices { preview: [20, 50], removed: 2 }
  expect slider.focus == [1]
}

test "other values end a new thumb's drag, and leave nothing to cancel" {
  var slider = holding_new_thumb()
  values = each(List<Int>() + [20, 50], [20, 35, 50])
  slider.set_values(values)
  expect slider.handle(each(Event.cancel, :release(at(0)))) == Notices {}
  expect slider.values == values and slider.committed == values
}

test "a thumb that's added away from the pointer follows it at that distance" {
  var slider = percent(:push, [20, 50], min_gap: 10)
  expect slider.handle(:adding_press(at(470))) == Notices { preview: [20, 40, 50], added: 1 }
  expect slider.handle(:move(at(471))) == Notices {}
  expect slider.handle(:move(at(520))) == Notices { preview: [20, 45, 55] }
  expect slider.handle(:release(at(470))) == edited([20, 40, 50])
}

test "an adding press needs room, is an ordinary press on a thumb, and never drags a span" {
  var slider = percent(:block, [20, 35], min_gap: 10)
  slider.controls.drags_spans = true
  expect slider.handle(:adding_press(at(280))) == Notices {}
  expect not slider.is_dragging()
  expect press_and_release(edit slider, 208, 108, :adding_press) == dropped_at([10, 35])
  expect press_and_release(edit slider, 225, 225, :adding_press) == Replies {
    press: Notices { preview: [10, 22, 35], added: 1 },
    release: Notices { commit: [10, 22, 35] },
  }
}

test "an adding press is an ordinary one on a stack, during a drag or on a track with no length" {
  var slider = percent(:block, [50, 50])
  expect press_and_release(edit slider, 500, 400, :adding_press) == dropped_at([40, 50])
  _ = drag_along(edit slider, [400, 300])
  expect slider.handle(:adding_press(at(900))) == Notices {}
  expect slider.handle(:cancel) == Notices { preview: [40, 50] }
  slider.track.length = 0.0
  expect slider.handle(:adding_press(at(900))) == Notices {}
  expect not slider.is_dragging()
}

test "an adding press takes the nearest stop on the screen, or the lower in a tie, either way up" {
  (orientation, along, expected) = each(
    (Orientation.left_to_right, 25.0, 0),
    (:left_to_right, 25.000000000000004, 1),
    (:bottom_to_top, 75.0, 0),
    (:bottom_to_top, 74.99999999999999, 1),
  )
  track = Track { length: 100.0, orientation, spacing: :even }
  var slider = Slider(Rules { stops: Stops.listed([0, 1, 10]) }, [10], track)
  expect slider.handle(:adding_press(Point { x: along, y: along })).preview == [expected, 10]
}

test "a click adds the thumb where it was pressed, even if the track then moves" {
  var slider = percent(:block, [20, 80])
  _ = slider.handle(:adding_press(at(500)))
  slider.track.start = 30.0
  expect slider.handle(:release(at(500))) == Notices { commit: [20, 50, 80] }
}

test "when the spacing changes, a new thumb's drag is measured from the stop where it was added" {
  var slider =
    Slider(Rules { stops: Stops.listed([0, 10, 20, 30, 100]) }, [0], Track { length: 1000.0 })
  expect slider.handle(:adding_press(at(200))).preview == [0, 20]
  slider.track.spacing = :even
  expect slider.handle(:move(at(202))) == Notices {}
  expect slider.handle(:release(at(450))).commit == [0, 30]
}

test "a blocking thumb that's added on another's stop can't be dragged down, which a gap avoids" {
  rules = Rules { stops: Stops.stepped(0, 100, 10) }
  var slider = Slider(rules, [50], Track { length: 1000.0 })
  expect press_and_release(edit slider, 480, 280, :adding_press) == Replies {
    press: Notices { preview: [50, 50], added: 1 },
    release: Notices { commit: [50, 50] },
  }

  expect drag_along(edit slider, [500, 300]) == [[30, 50]]

  slider = Slider(Rules { ..rules, min_gap: 1 }, [50], Track { length: 1000.0 })
  expect press_and_release(edit slider, 480, 280, :adding_press)
    == Replies { press: Notices { preview: [40, 50], added: 0 }, release: edited([20, 50]) }
}
