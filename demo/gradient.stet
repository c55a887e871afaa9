// A gradient bar, which keeps a color for each thumb.

import multislider { Notices, Point, Rules, Slider, Stops, Track }

type Gradient { slider: Slider, colors: List<Text> }

// Pass this the notices of every event and edit. A new thumb gets the brush's color.
fn Gradient.update(edit self, notices: Notices, brush: Str) {
  if notices.added is some(thumb) { @colors.insert(thumb, brush) }
  if notices.removed is some(thumb) { @colors.remove(thumb) }
  if notices.commit is some(values) { Console.print("save {@colors.join(" ")} at {values}") }
}

fn main() {
  slider = Slider(Rules { stops: Stops.stepped(0, 100) }, [0, 100], Track { length: 400.0 })
  var bar = Gradient { slider, colors: ["red", "blue"] }

  // A click on the bar saves red green blue at [0, 25, 100].
  bar.update(bar.slider.handle(:adding_press(Point { x: 100.0 })), "green")
  bar.update(bar.slider.handle(:release(Point { x: 100.0 })), "green")

  // Escape takes a new thumb back, and its color goes with it.
  bar.update(bar.slider.handle(:adding_press(Point { x: 40.0 })), "pink")
  bar.update(bar.slider.handle(:cancel), "pink")

  // Deleting the first thumb saves green blue at [25, 100].
  bar.update(bar.slider.remove_thumb(0), "pink")
}
