import multislider { Meeting, Notices, Rules, Slider, Stops, Track }

import ./helpers { at, drag_along, edited, percent }

fn added(thumb: Size, values: [Int]) -> Notices { Notices { ..edited(values), added: thumb } }

test "a new thumb goes to the nearest stop with room, and pushes nothing" {
  var slider = percent(:push, [20, 50, 65], min_gap: 10)
  expect slider.add_thumb(47) == added(1, [20, 40, 50, 65])
  expect slider.focus == [1]
  expect slider.add_thumb(57) fails :no_room(57)
  expect slider.focus == [1]
  expect slider.add_thumb(20) == added(0, [10, 20, 40, 50, 65])
}

test "a new thumb takes the last index if thumbs pass, or else goes after those on its stop" {
  var passing = percent(:pass, [100, 0])
  expect passing.add_thumb(40) == added(2, [100, 0, 40])
  var ordered = percent(each(:block, :push), [50, 50, 60])
  expect ordered.add_thumb(50) == added(2, [50, 50, 50, 60])
}

test "a new thumb stays within the greatest gap" {
  var slider = percent(:block, [40, 60], max_gap: 30)
  expect slider.add_thumb(100) == added(2, [40, 60, 90])
  expect slider.add_thumb(0) == added(0, [10, 40, 60, 90])
}

test "a thumb that's exactly at the number can be gone around, and no other can" {
  slider = percent(:block, [0, 85, 100], min_gap: 10)
  (number, expected) = each((0, 10), (85, 75))
  var changed = copy slider
  expect changed.add_thumb(number) == added(1, [0, expected, 85, 100])
  changed = slider
  expect changed.add_thumb(each(-1, 86, 100, 101)) fails :no_room(_)
}

test "a number beyond the track's end isn't taken for the last stop" {
  var slider = percent(each(Meeting.all), [100], min_gap: 10)
  expect slider.add_thumb(each(101, Int.max_value())) fails :no_room(_)
  expect slider.add_thumb(100).commit?.sorted() == [90, 100]
  expect slider.add_thumb(Int.min_value()).commit?.sorted() == [0, 90, 100]
}

test "a thumb is added nearest in value whatever the spacing, and a tie goes to the lower stop" {
  rules = Rules { stops: Stops.listed([0, 10, 25, 50, 100, 250]) }
  var slider = Slider(rules, [250], Track { length: each(1000.0, 0.0), spacing: :even })
  expect slider.add_thumb(75) == added(0, [50, 250])
  expect slider.add_thumb(76) == added(1, [50, 100, 250])
}

test "adding is refused during a drag, which goes on" {
  var slider = percent(:block, [20, 80])
  _ = drag_along(edit slider, [200, 300])
  expect slider.add_thumb(50) fails :dragging
  expect slider.handle(:release(at(300))) == Notices { commit: [30, 80] }
}
