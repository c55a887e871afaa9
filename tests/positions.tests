import multislider { Notices, Orientation, Point, Rules, Slider, Stops, Track }

import ./helpers { at }

fn positions(orientation: Orientation) -> List<F64> {
  track = Track { start: 50.0, length: 200.0, orientation }
  Slider(Rules { stops: Stops.stepped(-20, 20) }, [-20, -10, 20], track).positions()
}

expect positions(:left_to_right) == [50.0, 100.0, 250.0]
expect positions(:right_to_left) == [250.0, 200.0, 50.0]
expect positions(:bottom_to_top) == [250.0, 200.0, 50.0]
expect positions(:top_to_bottom) == [50.0, 100.0, 250.0]

test "listed stops are placed by value, or evenly" {
  var slider = Slider(Rules { stops: Stops.listed([0, 25, 100]) }, [25], Track { length: 400.0 })
  expect slider.positions() == [100.0]
  slider.track.spacing = :even
  expect slider.positions() == [200.0]
  expect slider.position_of(100) == 400.0 and slider.position_of(50) is none
}

test "a lone stop is at the low end" {
  slider = Slider(Rules { stops: Stops.listed([5]) }, [5, 5], Track { start: 3.0, length: 90.0 })
  expect slider.positions() == [3.0, 3.0]
}

test "whole pixels come back whole, whichever way the track runs" {
  (orientation, expected) =
    each((Orientation.left_to_right, [7.0, 29.0, 57.0]), (:right_to_left, [93.0, 71.0, 43.0]))
  track = Track { length: 100.0, orientation }
  slider = Slider(Rules { stops: Stops.stepped(0, 100) }, [7, 29, 57], track)
  expect slider.positions() == expected
  expect slider.position_of(29) == expected[1]
}

test "with no radius, a press at a thumb's position is on that thumb" {
  var slider = Slider(Rules { stops: Stops.stepped(0, 100) }, [7, 7], Track { length: 100.0 })
  slider.controls.thumb_radius = 0.0
  expect slider.handle(:adding_press(Point { x: slider.positions()[0] })) == Notices {}
  expect slider.handle(:release(at(2))).commit == [2, 7]
}

test "a position is exact even if the track's ends are between pixels, or far from it" {
  (start, length, last, stop, expected) = each(
    (0.125, 12.5, 100, 7, 1.0),
    (-0.1, 0.4, 4, 1, 0.0),
    (-1.0, 2.0.powi(70), 1 << 53, 3, 393_215.0),
    (-(2.0.powi(70)), 3.0 * 2.0.powi(70), 3 << 51, (1 << 51) + 1, 524_288.0),
    (2.0.powi(52) - 100.0, 50.0, 100, 29, 2.0.powi(52) - 85.5),
  )
  var slider = Slider(Rules { stops: Stops.stepped(0, last) }, [stop], Track { start, length })
  expect slider.positions() == [expected]
  slider.track.orientation = :bottom_to_top
  expect slider.position_of(last - stop) == expected
}

test "on any track, a higher stop is never drawn behind a lower one" (
  track: Track,
  last: u32,
  step: u8,
  stop: u32,
) {
  stops = Stops.stepped(0, (Int(last) + 1) << (step % 22))
  lower = Int(stop) % stops.last
  drawn = Slider(Rules { stops }, [0, lower, lower + 1, stops.last], track).positions()
  is_reversed = track.orientation is :right_to_left | :bottom_to_top
  row = if is_reversed { drawn.reversed() } else { drawn }
  expect track.start == row[0] <= row[1] <= row[2] <= row[3] == track.start + max(track.length, 0.0)
}

// Reading through the list for each tick would take minutes.
test "each of a million listed stops has its tick placed quickly" {
  squares = List.filled_by(1_000_001, i => i * i)
  slider =
    Slider(Rules { stops: Stops.listed(squares) }, [0], Track { length: 1e6, spacing: :even })
  for i, stop in squares { expect slider.position_of(stop) == F64(i) }
}
