// Laws about gaps: thumbs never crowd each other, and no gap keeps one from a stop where it fits.

part of proved

// No two thumbs crowd each other, even if they aren't neighbors, and only those that pass can swap.
pub proof fn thumbs_keep_clear(slider: Slider, a: Size, b: Size) {
  require a < b < slider.values.size
  claim (slider.values[a] - slider.values[b]).abs() >= slider.rules.min_gap
  claim slider.rules.meeting is :pass or slider.values[a] <= slider.values[b]

  if slider.rules.meeting is not :pass { row_rises(slider.rules, slider.values) }
}

// A thumb is never stuck. If it's dragged nearest to a stop where it fits, it goes there, and no
// other thumb moves. This says so without the terms that laws/events.stet uses.
pub fn drag_reaches_free_stop(
  edit slider: Slider,
  thumb: Size,
  stop: Int,
  point: Point,
  releases: Bool,
) {
  require thumb < slider.values.size
  require slider.drag is some(drag) and drag.hold == :thumbs([thumb])
  spec wanted = (old slider).start().with_item_at(thumb, stop)

  claim if slider.rules.allows(wanted) and is_dragged_to(old slider, thumb, stop, point) {
    slider.values == wanted
  }

  spec before = slider
  _ = go_to(edit slider, point, releases)
  proof if slider.rules.allows(wanted)
      and is_dragged_to(before, thumb, stop, point)
      and drag_length(before, point) is some(length) {
    motion = before.motion([thumb])
    prove follows(motion, before.track, length, slider.values)
    prove motion.can_reach(wanted)
    prove miss(motion, before.track, length, slider.values)
      <= miss(motion, before.track, length, wanted)
    prove slider.rules.stops.includes(slider.values[thumb])
    prove is_between(before.start(), slider.values, wanted)
  }
}

// Of all the stops, this one is nearest to where the drag would put the thumb.
spec fn is_dragged_to(slider: Slider, thumb: Size, stop: Int, point: Point) -> Bool {
  length = drag_length(slider, point) else return false
  if has_slipped(slider, point) { return false }
  scale = slider.scale()
  from = slider.start().get(thumb) else return false
  goal = scale.place(from).plus(length)
  every other: Int {
    if other != stop and slider.rules.stops.includes(other) {
      scale.excess(stop, goal).abs() < scale.excess(other, goal).abs()
    }
  }
}

// An arrow likewise takes the focused thumb to the next stop, if it fits there.
pub fn arrow_reaches_free_stop(edit slider: Slider, thumb: Size, stop: Int, arrow: Keystroke) {
  require not slider.is_dragging(),
    slider.focus == [thumb],
    thumb < slider.values.size,
    arrow is :left | :right | :up | :down
  spec wanted = (old slider).values.with_item_at(thumb, stop)
  spec stops = (old slider).rules.stops
  spec is_next = direction_of(arrow, (old slider).track.orientation)
      .lead(stops.number_of((old slider).values[thumb]), stops.number_of(stop))
    == 1

  claim if is_next and slider.rules.allows(wanted) {
    slider.values == wanted and slider.committed == wanted
  }

  strike(edit slider, arrow)
}
