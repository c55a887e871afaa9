import multislider { Event, Meeting, Notices, Point, Problem, Rules, Slider, Stops, Track }

// A slider from 0 to 100, with 10 pixels from each stop to the next.
pub fn percent(
  meeting: Meeting,
  values: [Int],
  min_gap: Size = 0,
  max_gap: Size? = none,
) -> Slider {
  Slider(Rules { stops: Stops.stepped(0, 100), min_gap, max_gap, meeting }, values, Track {
    length: 1000.0,
  })
}

pub fn at(x: Int) -> Point { Point { x: F64(x) } }

pub fn pixels(half_pixels: Int) -> F64 { F64(half_pixels) / 2.0 }

// Presses at the first x and moves to the others, and returns the values after each move.
pub fn drag_along(edit slider: Slider, path: [Int]) -> List<List<Int>> {
  _ = slider.handle(:press(at(path[0])))
  path[1..].map(x => {
    _ = slider.handle(:move(at(x)))
    copy slider.values
  })
}

pub type Opening = press | adding_press | grab

// The notices of a press and of its release.
pub data Replies { press: Notices = Notices {}, release: Notices = Notices {} }

// Presses at one place along the track and releases at another, with no move between them. It
// expects that no value changes without a preview.
pub fn press_and_release(
  edit slider: Slider,
  from: Int,
  to: Int,
  opening: Opening = :press,
) -> Replies {
  before = copy slider.values
  (down, up) = (along(slider.track, from), along(slider.track, to))
  event: Event = match opening {
    :press => :press(down)
    :adding_press => :adding_press(down)
    :grab => :grab(down)
  }

  press = slider.handle(event)
  release = slider.handle(:release(up))
  expect slider.values == (release.preview else press.preview else before)
  Replies { press, release }
}

fn along(track: Track, place: Int) -> Point {
  if track.orientation is :bottom_to_top | :top_to_bottom {
    Point { y: F64(place) }
  } else {
    at(place)
  }
}

// A press that changes nothing, and a release that previews and commits these values.
pub fn dropped_at(values: [Int]) -> Replies { Replies { release: edited(values) } }

// A press that previews these values, and a release that commits them.
pub fn brought_to(values: [Int]) -> Replies {
  Replies { press: Notices { preview: copy values }, release: Notices { commit: copy values } }
}

// What an edit gives when it changes the values.
pub fn edited(values: [Int]) -> Notices { Notices { preview: copy values, commit: copy values } }

// Returns the words in which a call is refused, or none if it succeeds.
pub fn refusal_of(call: fn() fails Problem) -> Text? {
  call() catch problem { return "{problem}" }
  none
}
