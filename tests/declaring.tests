import multislider { Meeting, Notices, Rules, Slider, Stops, Track }

import ./helpers { at, drag_along, percent }

const track = Track { length: 100.0 }

fn tens(meeting: Meeting) -> Rules {
  Rules { stops: Stops.stepped(0, 100, 10), min_gap: 20, max_gap: 50, meeting }
}

test "gaps may be exactly the least or the greatest" {
  expect Slider(tens(each(Meeting.all)), [0, 20, 70], track).values == [0, 20, 70]
}

test "values that break the rules are refused, with the reason" {
  rules = tens(each(Meeting.all))
  expect Slider(rules, [], track) fails :no_thumbs
  expect Slider(rules, [0, 25], track) fails :not_a_stop(25)
  expect Slider(rules, [each(-10, 110, Int.min_value())], track) fails :not_a_stop(_)
  expect Slider(rules, [0, 20, 30], track) fails :too_close(20, 30)
  expect Slider(rules, [0, 60], track) fails :too_far(0, 60)
  expect Slider(Rules { ..rules, max_gap: 19 }, [0], track) fails :min_gap_above_max
}

test "only thumbs that pass may be listed out of order" {
  expect Slider(tens(each(:block, :push)), [40, 10], track) fails :out_of_order(40, 10)
  expect Slider(tens(:pass), [90, 10, 40], track).values == [90, 10, 40]
}

test "thumbs can be added and removed, even the one that's being dragged" {
  var slider = percent(:block, [20, 80])
  slider.set_values([20, 50, 80])
  expect drag_along(edit slider, [800, 0]) == [[20, 50, 50]]
  slider.set_values([30])
  expect slider.handle(:release(at(0))) == Notices {}
  expect slider.handle(:key(:right)).commit == [31]
}

test "new values that are refused don't disturb a drag" {
  var slider = percent(:block, [20, 80])
  _ = drag_along(edit slider, [800, 700])
  expect slider.set_values([101]) fails :not_a_stop(101)
  expect slider.handle(:release(at(600))).commit == [20, 60]
}
