import multislider { Notices, Orientation, Point, Rules, Slider, Stops, Track }

import ./helpers { at }

fn positions(orientation: Orientation) -> List<F64> {
  track = Track { start: 50.0, length: 200.0, orientation }
  Slider(Rules { stops: Stops.stepped(-20, 20) }, [-20, -10, 20], track).positions()
}

expect positions(:left_to_right) == [50.0, 100.0, 250.0]
expect positions(:right_to_left) == [250.0, 200.0, 50.0]
expect positions(:bottom_to_top) == [250.0, 200.0, 50.0]
expect positions(:top_to_bottom) == [50.0, 100.0, 250.0]

test "listed stops are placed by value, or evenly" {
  var slider = Slider(Rules { stops: Stops.listed([0, 25, 100]) }, [25], Track { length: 400.0 })
  expect slider.positions() == [100.0]
  slider.track.spacing = :even
  expect slider.positions() == [200.0]
  expect slider.position_of(100) == 400.0 and slider.position_of(50) is none
}

test "a lone stop is at the low end" {
  slider = Slider(Rules { stops: Stops.listed([5]) }, [5, 5], Track { start: 3.0, length: 90.0 })
  expect slider.positions() == [3.0, 3.0]
}

test "whole pixels come back whole, whichever way the track runs" {
  (orientation, expected) =
    each((Orientation.left_to_right, [7.0, 29.0, 57.0]), (:right_to_left, [93.0, 71.0, 43.0]))
  track = Track { length: 100.0, orientation }
  slider = Slider(Rules { stops: Stops.stepped(0, 100) }, [7, 29, 57], track)
  expect slider.positions() == expected
  expect slider.position_of(29) == expected[1]
}

test "with no radius, a press at a thumb's position is on that thumb" {
  var slider = Slider(Rules { stops: Stops.stepped(0, 100) }, [7, 7], Track { length: 100.0 })
  slider.controls.thumb_radius = 0.0
  expect slider.handle(:adding_press(Point { x: slider.positions()[0] })) == Notices {}
  expect slider.handle(:release(at(2))).commit == [2, 7]
}

// Reading through the list for each tick would take minutes.
test "each of a million listed stops has its tick placed quickly" {
  squares = List.filled_by(1_000_001, i => i * i)
  slider =
    Slider(Rules { stops: Stops.listed(squares) }, [0], Track { length: 1e6, spacing: :even })
  for i, stop in squares {
    expect slider.position_of(stop).map(x => x.round()) == F64(i)
  }
}
