import multislider { Meeting, Notices, Orientation, Rules, Slider, Spacing, Stops, Track }

import ./helpers { at, drag_along, dropped_at, edited, percent, press_and_release, refusal_of }

fn on_uneven_stops(
  spacing: Spacing,
  meeting: Meeting,
  values: [Int],
  min_gap: Size = 0,
  max_gap: Size? = none,
) -> Slider {
  stops = Stops.listed([0, 10, 25, 50, 100, 250, 500, 1000])
  Slider(Rules { stops, min_gap, max_gap, meeting }, values, Track { length: 1000.0, spacing })
}

test "the inner thumbs go to the cuts, the focus stays, and spreading again changes nothing" {
  var slider = percent(each(Meeting.all), [10, 15, 20, 70])
  slider.focus_span(1, 2)
  expect slider.spread_thumbs() == edited([10, 30, 50, 70])
  expect slider.focus == [1, 2]
  expect slider.spread_thumbs() == Notices {}
}

test "a thumb whose cut isn't on a stop takes the nearest" {
  var slider = percent(:push, [0, 1, 2, 100])
  expect slider.spread_thumbs() == edited([0, 33, 67, 100])
}

test "a tie goes to the lower stop, whatever the track's start, length and direction" {
  track = Track {
    start: each(0.0, -0.1),
    length: each(1000.0, 0.0),
    orientation: each(Orientation.all),
  }

  var slider = Slider(Rules { stops: Stops.stepped(0, 100, 5) }, [0, each(5, 15), 25], track)
  expect slider.spread_thumbs() == edited([0, 10, 25])
}

test "passing thumbs keep their indexes, and on one stop a higher index counts as higher" {
  var slider = percent(:pass, [100, 0, 40, 40, 10])
  expect slider.spread_thumbs() == edited([100, 0, 50, 75, 25])
  slider.set_values([90, 0, 90, 0])
  expect slider.spread_thumbs() == edited([60, 0, 90, 30])
}

test "the parts are equal on the screen" {
  var slider = on_uneven_stops(:even, :block, [0, 10, 25, 1000])
  expect slider.spread_thumbs() == edited([0, 25, 250, 1000])
  slider.track.spacing = :by_value
  expect slider.spread_thumbs() == edited([0, 250, 500, 1000])
  slider.set_values([0, 10, 25, 1000])
  expect slider.spread_thumbs() == edited([0, 250, 500, 1000])
}

test "there's no notice with one or two thumbs, or with all on one stop" {
  var slider = percent(:block, each(List<Int>() + [20, 80], [20], [20, 20, 20]))
  expect slider.spread_thumbs() == Notices {}
}

test "spreading is refused during a drag, which goes on" {
  var slider = percent(:block, [0, 20, 100])
  _ = drag_along(edit slider, [200, 300])
  expect slider.spread_thumbs() fails :dragging
  expect slider.handle(:release(at(300))) == Notices { commit: [0, 30, 100] }
  expect slider.spread_thumbs() == edited([0, 50, 100])
  expect slider.focus == [1]
}

test "a spread that would break a gap is refused, and changes nothing" {
  meeting = each(Meeting.all)
  var slider = on_uneven_stops(:even, meeting, [0, 50, 100], min_gap: 30)
  expect slider.spread_thumbs() fails :too_close(0, 25)
  expect slider.values == [0, 50, 100] and slider.committed == [0, 50, 100]

  slider = on_uneven_stops(:even, meeting, [0, 50, 100], max_gap: 50)
  expect slider.spread_thumbs() fails :too_far(25, 100)

  slider = on_uneven_stops(:by_value, meeting, [0, 10, 25, 50, 1000], min_gap: 1)
  expect slider.spread_thumbs() fails :too_close(500, 500)
}

test "a spread that would break several gaps is refused for the lowest" {
  var slider = on_uneven_stops(:by_value, :block, [0, 10, 25, 50, 100, 250, 1000], min_gap: 1)
  expect refusal_of(() => { _ = slider.spread_thumbs() })
    == "the thumbs at 500 and 500 are closer than min_gap"
}

test "passing thumbs that land on one stop stay there, though their order then goes by index" {
  var slider = on_uneven_stops(:by_value, :pass, [1000, 50, 25, 10, 0])
  slider.focus_span(1, 2)
  expect slider.spread_thumbs() == edited([1000, 500, 500, 250, 0])
  expect slider.focus == [1, 2]
  expect slider.spread_thumbs() == Notices {}
}

test "a grabbed span follows by its lowest thumb, even if spreads have swapped its thumbs" {
  var slider = on_uneven_stops(:by_value, :pass, [1000, 50, 25, 10, 0])
  slider.focus_span(1, 2)
  _ = slider.spread_thumbs()
  _ = slider.remove_thumb(3)
  expect slider.spread_thumbs() == edited([1000, 250, 500, 0])
  expect slider.focus == [1, 2]
  (release, expected) = each((150, [1000, 0, 10, 0]), (300, [1000, 100, 250, 0]))
  expect press_and_release(edit slider, 400, release, :grab) == dropped_at(expected)
}

test "after a spread swaps a span's thumbs, new values elsewhere take none from it" {
  var slider = on_uneven_stops(:by_value, :pass, [1000, 50, 25, 10, 0])
  slider.focus_span(3, 1)
  expect slider.spread_thumbs() == edited([1000, 500, 500, 250, 0])
  slider.set_values([1000, 500, 500, 250, 10])
  expect slider.focus == [3, 1, 2]
  expect slider.handle(:key(:left)) == edited([1000, 250, 250, 100, 10])
}

test "on even steps a spread is never refused, and keeps any gaps that the thumbs kept" (
  steps: List<u8>,
  step: u8,
  spacing: Spacing,
) {
  gaps = steps.map(count => Size(count) * (Size(step) + 1))
  var values: List<Int> = [-7]
  for gap in gaps { values.push(values[values.size - 1] + gap) }
  stops = Stops.stepped(-7, values[values.size - 1], Int(step) + 1)
  rules = Rules { stops, min_gap: gaps.min() else 0, max_gap: gaps.max() }
  var slider = Slider(rules, values, Track { length: 100.0, spacing })
  expect slider.spread_thumbs() succeeds
  expect every i in 1..values.size {
    (gaps.min() else 0) <= slider.values[i] - slider.values[i - 1] <= (gaps.max() else 0)
  }
}
