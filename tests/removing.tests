import multislider { Meeting, Notices, Rules, Slider, Stops, Track }

import ./helpers { at, drag_along, edited, percent, press_and_release }

fn removed(thumb: Size, values: [Int]) -> Notices { Notices { ..edited(values), removed: thumb } }

test "the focus goes to the next lower thumb on the track, or else the next higher" {
  var slider = percent(:pass, [100, 0])
  _ = slider.add_thumb(40)
  expect slider.remove_thumb(2) == removed(2, [100, 0])
  expect slider.focus == [1]
  expect slider.remove_thumb(1) == removed(1, [100])
  expect slider.focus == [0]
  expect slider.remove_thumb(0) fails :only_thumb
}

test "on one stop, a lower index counts as lower" {
  var slider = percent(each(Meeting.all), [10, 50, 50, 50])
  (thumb, expected) = each((Size(1), 0), (2, 1), (3, 2))
  slider.focus_thumb(thumb)
  expect slider.remove_thumb(thumb) == removed(thumb, [10, 50, 50])
  expect slider.focus == [expected]
}

test "a removal can't leave too wide a gap, and the others keep the focus" {
  var slider = percent(:block, [10, 30, 50, 60], max_gap: 30)
  slider.focus_span(2, 3)
  expect slider.remove_thumb(1) fails :too_far(10, 50)
  expect slider.remove_thumb(0) == removed(0, [30, 50, 60])
  expect slider.focus == [1, 2]
  expect slider.add_thumb(100) == Notices { ..edited([30, 50, 60, 90]), added: 3 }
  expect slider.add_thumb(50) == Notices { ..edited([30, 50, 50, 60, 90]), added: 2 }
}

test "the rest of a focused span keeps the focus" {
  var slider = percent(:block, [10, 30, 50, 60])
  slider.focus_span(1, 3)
  _ = slider.remove_thumb(each(1, 2, 3))
  expect slider.focus == [1, 2]
}

test "removing is refused for a thumb that doesn't exist or during a drag, and changes nothing" {
  var slider = percent(:block, [20, 80])
  expect slider.remove_thumb(each(-1, 2, Int.max_value())) fails :no_such_thumb(_)
  _ = drag_along(edit slider, [200, 300])
  expect slider.remove_thumb(each(0, 1)) fails :dragging
  expect slider.handle(:release(at(300))) == Notices { commit: [30, 80] }
}

// The two thumbs that keep the focus are farther apart than the greatest gap, so they fit only
// around another. A search that tried each stop in turn would never finish.
test "what's left of a passing span is quick to move on a quadrillion stops" {
  unit = 10_000_000_000_000
  rules = Rules { stops: Stops.stepped(0, 100 * unit), max_gap: 20 * unit, meeting: :pass }
  var slider = Slider(rules, [40, 50, 65, 80].map(value => value * unit), Track { length: 100.0 })
  slider.focus_span(1, 3)
  _ = press_and_release(edit slider, 50, 25, :grab)
  expect slider.remove_thumb(2) == removed(2, [40, 25, 55].map(value => value * unit))
  expect slider.focus == [1, 2]
  expect slider.handle(:key(:end)) == edited([40, 30, 60].map(value => value * unit))
  expect slider.handle(:key(:home)) == edited([40, 20, 50].map(value => value * unit))
}
