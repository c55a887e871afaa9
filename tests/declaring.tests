import multislider { Meeting, Rules, Slider, Stops, Track }

import ./helpers { percent, refusal_of }

const track = Track { length: 100.0 }

fn tens(meeting: Meeting) -> Rules {
  Rules { stops: Stops.stepped(0, 100, 10), min_gap: 20, max_gap: 50, meeting }
}

test "gaps may be exactly the least or the greatest" {
  expect Slider(tens(each(Meeting.all)), [0, 20, 70], track).values == [0, 20, 70]
}

test "values that break the rules are refused, with the reason" {
  rules = tens(each(Meeting.all))
  expect Slider(rules, [], track) fails :no_thumbs
  expect Slider(rules, [0, 25], track) fails :not_a_stop(25)
  expect Slider(rules, [each(-10, 110, Int.min_value())], track) fails :not_a_stop(_)
  expect Slider(rules, [0, 20, 30], track) fails :too_close(20, 30)
  expect Slider(rules, [0, 60], track) fails :too_far(0, 60)
  expect Slider(Rules { ..rules, max_gap: 19 }, [0], track) fails :min_gap_above_max
}

test "only thumbs that pass may be listed out of order" {
  expect Slider(tens(each(:block, :push)), [40, 10], track) fails :out_of_order(40, 10)
  expect Slider(tens(:pass), [90, 10, 40], track).values == [90, 10, 40]
}

test "a refusal says in words what is wrong" {
  var slider = percent(:block, [20, 50], min_gap: 10, max_gap: 40)
  (values, expected) = each(
    ([20, 25], "the thumbs at 20 and 25 are closer than min_gap"),
    ([20, 70], "the thumbs at 20 and 70 are farther apart than max_gap"),
    ([50, 20], "50 is listed before 20, but these thumbs can't pass each other"),
    ([20, 101], "101 isn't one of the stops"),
  )
  expect refusal_of(() => slider.set_values(values)) == expected
  expect refusal_of(() => { _ = slider.remove_thumb(2) }) == "there is no thumb 2"
  expect slider.values == [20, 50]
}
