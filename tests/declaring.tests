import multislider { Event, Meeting, Notices, Rules, Slider, Stops, Track }

import ./helpers { at, drag_along, percent, refusal_of }

const track = Track { length: 100.0 }

fn tens(meeting: Meeting) -> Rules {
  Rules { stops: Stops.stepped(0, 100, 10), min_gap: 20, max_gap: 50, meeting }
}

test "gaps may be exactly the least or the greatest" {
  expect Slider(tens(each(Meeting.all)), [0, 20, 70], track).values == [0, 20, 70]
}

test "values that break the rules are refused, with the reason" {
  rules = tens(each(Meeting.all))
  expect Slider(rules, [], track) fails :no_thumbs
  expect Slider(rules, [0, 25], track) fails :not_a_stop(25)
  expect Slider(rules, [each(-10, 110, Int.min_value())], track) fails :not_a_stop(_)
  expect Slider(rules, [0, 20, 30], track) fails :too_close(20, 30)
  expect Slider(rules, [0, 60], track) fails :too_far(0, 60)
  expect Slider(Rules { ..rules, max_gap: 19 }, [0], track) fails :min_gap_above_max
}

test "only thumbs that pass may be listed out of order" {
  expect Slider(tens(each(:block, :push)), [40, 10], track) fails :out_of_order(40, 10)
  expect Slider(tens(:pass), [90, 10, 40], track).values == [90, 10, 40]
}

test "thumbs can be added and removed, even the one that's being dragged" {
  var slider = percent(:block, [20, 80])
  slider.set_values([20, 50, 80])
  expect drag_along(edit slider, [800, 0]) == [[20, 50, 50]]
  slider.set_values([30])
  expect slider.handle(:release(at(0))) == Notices {}
  expect slider.handle(:key(:right)).commit == [31]
}

test "new values that are refused don't disturb a drag" {
  var slider = percent(:block, [20, 80])
  _ = drag_along(edit slider, [800, 700])
  expect slider.set_values([101]) fails :not_a_stop(101)
  expect slider.handle(:release(at(600))).commit == [20, 60]
}

// Pushes [20, 50] to [70, 80], and doesn't let go.
fn in_mid_push() -> Slider {
  var slider = percent(:push, [20, 50], min_gap: 10)
  _ = slider.handle(:press(at(200)))
  expect slider.handle(:move(at(700))) == Notices { preview: [70, 80] }
  slider
}

test "a drag goes on after its preview is passed back" {
  var slider = in_mid_push()
  slider.set_values([70, 80])
  expect slider.is_dragging() and slider.committed == [20, 50]
  (end, expected) = each(
    (Event.release(at(250)), Notices { preview: [25, 50], commit: [25, 50] }),
    (Event.cancel, Notices { preview: [20, 50] }),
  )
  expect slider.handle(end) == expected
}

test "any other values end a drag, even the committed ones" {
  var slider = in_mid_push()
  slider.set_values([20, 50])
  expect not slider.is_dragging()
  expect slider.handle(:release(at(250))) == Notices {}
  expect slider.values == [20, 50]
}

test "so does a preview that's passed back late, and no commit comes" {
  var slider = percent(:block, [20, 80])
  previews = drag_along(edit slider, [200, 300, 400])
  slider.set_values(previews[0])
  expect slider.handle(:release(at(500))) == Notices {}
  expect slider.committed == [30, 80]
}

test "so do the values that are showing, in another order" {
  var slider = percent(:pass, [20, 50])
  expect drag_along(edit slider, [200, 700]) == [[70, 50]]
  slider.set_values([50, 70])
  expect not slider.is_dragging() and slider.committed == [50, 70]
}

test "a refusal says in words what is wrong" {
  var slider = percent(:block, [20, 50], min_gap: 10, max_gap: 40)
  (values, expected) = each(
    ([20, 25], "the thumbs at 20 and 25 are closer than min_gap"),
    ([20, 70], "the thumbs at 20 and 70 are farther apart than max_gap"),
    ([50, 20], "50 is listed before 20, but these thumbs can't pass each other"),
    ([20, 101], "101 isn't one of the stops"),
  )
  expect refusal_of(() => slider.set_values(values)) == expected
  expect refusal_of(() => { _ = slider.remove_thumb(2) }) == "there is no thumb 2"
  expect slider.values == [20, 50]
}
