// Plays a few gestures on a price filter, and draws it after each event. The screen is a line of
// text, so a pixel is one column.

import multislider { Controls, Event, Point, Rules, Slider, Stops, Track }

const columns = 41

fn main() {
  rules = Rules { stops: Stops.stepped(0, 200, 5), max_gap: 100, meeting: :push }
  controls = Controls { thumb_radius: 0.5, drags_spans: true }
  var slider = Slider(rules, [40, 100], Track { length: F64(columns - 1) }, controls)

  play(edit slider, "Push the upper thumb, and retreat", [
    :press(at(8)),
    :move(at(30)),
    :move(at(16)),
    :release(at(16)),
  ])
  play(edit slider, "Stack the thumbs", [:press(at(16)), :release(at(24))])
  play(edit slider, "Drag left to take the lower one", [:press(at(24)), :release(at(12))])
  play(edit slider, "Drag the span, and cancel", [:press(at(18)), :move(at(40)), :cancel])
  slider.focus_thumb(1)
  play(edit slider, "Press End, which pulls the lower thumb", [:key(:end)])
}

fn at(column: Int) -> Point { Point { x: F64(column) } }

fn play(edit slider: Slider, title: Str, events: [Event]) {
  Console.print(title)
  for event in events {
    notices = slider.handle(event)
    var line = "  {draw(slider)}"
    if notices.preview is some(prices) { line.add("  preview {prices}") }
    if notices.commit is some(prices) { line.add("  commit {prices}") }
    Console.print(line)
  }
}

fn draw(slider: Slider) -> Text {
  thumbs = slider.positions().map(x => x.round())
  var line = ""
  for column in 0..columns {
    x = F64(column)
    line.add(match thumbs.count(thumb => thumb == x) {
      0 => if thumbs[0] < x < thumbs[1] { "=" } else { "-" }
      1 => "O"
      else => "8"
    })
  }

  line
}
