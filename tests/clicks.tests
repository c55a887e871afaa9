// A pointer that stays where it went down, while the track changes under it.

import multislider { Event, Notices, Point }

import ./helpers { at, percent }

test "a click changes nothing when the track moves under it" {
  var slider = percent(:block, [20, 80])
  expect slider.handle(each(Event.press(at(200)), :grab(at(200)))) == Notices {}
  slider.track.start = 30.0
  expect slider.handle(:release(at(200))) == Notices {}
  expect slider.values == [20, 80]
}

test "a click picks nothing from a stack when the track is resized under it" {
  var slider = percent(:block, [50, 50])
  expect slider.handle(:press(at(500))) == Notices {}
  slider.track.length = 800.0
  expect slider.handle(:move(at(500))) == Notices {}

  // The choice is still open, so a drag down takes the lower thumb.
  (x, expected) = each((500, Notices {}), (320, Notices { preview: [40, 50], commit: [40, 50] }))
  expect slider.handle(:release(at(x))) == expected
  expect slider.values == (expected.commit else [50, 50])
}

test "a thumb that a press brought stays there when the track moves, and is committed" {
  var slider = percent(:block, [20, 80])
  expect slider.handle(:press(at(300))) == Notices { preview: [30, 80] }
  slider.track.start = 30.0
  expect slider.handle(:release(at(300))) == Notices { commit: [30, 80] }
}

test "once the pointer has left, it drags even where it went down" {
  var slider = percent(:block, [20, 80])
  _ = slider.handle(:press(at(200)))
  slider.track.start = 30.0
  expect slider.handle(:move(at(230))) == Notices {}
  expect slider.handle(:release(at(200))) == Notices { preview: [17, 80], commit: [17, 80] }
}

test "the least move along the track is leaving, and none across it is" {
  var slider = percent(:block, [0, 80])
  _ = slider.handle(:press(at(0)))
  slider.track.start = -30.0
  expect slider.handle(:move(Point { x: -0.0, y: 40.0 })) == Notices {}
  expect slider.handle(:move(Point { x: 5e-324 })) == Notices { preview: [3, 80] }
}

test "the coordinate that counts is the one along the track as it now runs" {
  var slider = percent(:block, [20, 80])
  _ = slider.handle(:press(Point { x: 200.0, y: 400.0 }))
  slider.track.orientation = :top_to_bottom
  expect slider.handle(:move(Point { x: 900.0, y: 400.0 })) == Notices {}
  expect slider.handle(:move(Point { x: 200.0, y: 500.0 })) == Notices { preview: [50, 80] }
}

test "a move while the track has no length isn't leaving" {
  var slider = percent(:block, [20, 80])
  _ = slider.handle(:press(at(200)))
  slider.track.length = 0.0
  _ = slider.handle(:move(at(900)))
  slider.track.length = 500.0
  expect slider.handle(:release(at(200))) == Notices {}
}

test "a pointer that hasn't left still gives the focus back" {
  var slider = percent(:block, [20, 80])
  _ = slider.handle(:press(at(200)))
  slider.focus_thumb(1)
  slider.track.start = 30.0
  expect slider.handle(each(Event.move(at(200)), :release(at(200)))) == Notices {}
  expect slider.focus == [0]
}

test "the pointer doesn't give the focus back while the track has no length" {
  var slider = percent(:block, [20, 80])
  _ = slider.handle(:press(at(200)))
  slider.focus_thumb(1)
  slider.track.length = 0.0
  expect slider.handle(each(Event.move(at(300)), :release(at(300)))) == Notices {}
  expect slider.focus == [1]
}
