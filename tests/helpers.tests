import multislider { Meeting, Notices, Point, Problem, Rules, Slider, Stops, Track }

// A slider from 0 to 100, with 10 pixels from each stop to the next.
pub fn percent(
  meeting: Meeting,
  values: [Int],
  min_gap: Size = 0,
  max_gap: Size? = none,
) -> Slider {
  Slider(Rules { stops: Stops.stepped(0, 100), min_gap, max_gap, meeting }, values, Track {
    length: 1000.0,
  })
}

pub fn at(x: Int) -> Point { Point { x: F64(x) } }

pub fn pixels(half_pixels: Int) -> F64 { F64(half_pixels) / 2.0 }

// Presses at the first x and moves to the others, and returns the values after each move.
pub fn drag_along(edit slider: Slider, path: [Int]) -> List<List<Int>> {
  _ = slider.handle(:press(at(path[0])))
  path[1..].map(x => {
    _ = slider.handle(:move(at(x)))
    copy slider.values
  })
}

// What an edit gives when it changes the values.
pub fn edited(values: [Int]) -> Notices { Notices { preview: copy values, commit: copy values } }

// Returns the words in which a call is refused, or none if it succeeds.
pub fn refusal_of(call: fn() fails Problem) -> Text? {
  call() catch problem { return "{problem}" }
  none
}
