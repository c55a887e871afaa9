import multislider { Meeting, Notices, Rules, Slider, Stops, Track }

import ./helpers { at, drag_along, edited, percent }

fn prices(meeting: Meeting) -> Slider {
  rules = Rules { stops: Stops.stepped(0, 1000, 5), min_gap: 50, meeting }
  Slider(rules, [200, 600], Track { length: 1000.0 })
}

test "a typed thumb goes to the nearest allowed place, and pushes as in a drag" {
  var slider = prices(:push)
  expect slider.type_value(0, 333) == edited([335, 600])
  expect slider.type_value(0, 900) == edited([900, 950])
  expect slider.type_value(0, 5000) == edited([950, 1000])
}

test "a typed thumb blocks, passes and pulls as in a drag" {
  var blocking = prices(:block), passing = prices(:pass)
  expect blocking.type_value(0, 900) == edited([550, 600])
  expect passing.type_value(0, 600) == edited([550, 600])
  expect passing.type_value(0, 601) == edited([650, 600])
  var pulling = percent(:push, [20, 40], max_gap: 30)
  expect pulling.type_value(1, 90) == edited([60, 90])
}

test "typing goes by value whatever the spacing, and a tie goes to the shorter move" {
  rules = Rules { stops: Stops.listed([0, 10, 25, 50, 100, 250]) }
  var slider = Slider(rules, [10, 250], Track { length: each(1000.0, 0.0), spacing: :even })
  expect slider.type_value(0, 75) == edited([50, 250])
  expect slider.type_value(1, 90) == edited([50, 100])
  expect slider.focus == [1]
  expect slider.type_value(0, 75) == Notices {}
  expect slider.focus == [0]
  expect slider.type_value(2, 75) fails :no_such_thumb(2)
}

test "a thumb of a focused span is typed alone" {
  var slider = percent(:block, [20, 40])
  slider.focus_span(0, 1)
  expect slider.type_value(1, 50) == edited([20, 50])
  expect slider.focus == [1]
}

test "any whole number can be typed, and is exact on the largest stops" {
  most = 1 << 53
  var slider = Slider(Rules { stops: Stops.stepped(-most, most) }, [0], Track { length: 10.0 })
  expect slider.type_value(0, Int.min_value()) == edited([-most])
  expect slider.type_value(0, most - 1) == edited([most - 1])
  expect slider.type_value(0, Int.max_value()) == edited([most])
}

test "typing is refused for a thumb that doesn't exist or during a drag, and changes nothing" {
  var slider = percent(:block, [20, 80])
  expect slider.type_value(each(-1, 2, Int.min_value()), 50) fails :no_such_thumb(_)
  _ = drag_along(edit slider, [200, 300])
  expect slider.type_value(each(1, 2), 50) fails :dragging
  expect slider.focus == [0]
  expect slider.handle(:release(at(300))) == Notices { commit: [30, 80] }
}
