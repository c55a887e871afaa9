import multislider { Meeting, Rules, Slider, Stops, Track }

// A slider from 0 to 100, with 10 pixels from each stop to the next.
pub fn percent(
  meeting: Meeting,
  values: [Int],
  min_gap: Size = 0,
  max_gap: Size? = none,
) -> Slider {
  Slider(Rules { stops: Stops.stepped(0, 100), min_gap, max_gap, meeting }, values, Track {
    length: 1000.0,
  })
}
