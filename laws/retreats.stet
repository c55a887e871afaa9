// Laws about a drag that comes back: it puts back the thumbs that it pushed.

part of proved

// Wherever a drag goes, coming back to where it began puts every thumb back where the press or the
// grab left it. The pointer may come back by a move or by its release.
pub fn retreat_restores(
  edit slider: Slider,
  point: Point,
  opening: Opening,
  detour: [Event],
  releases: Bool,
) -> Bool {
  require not slider.is_dragging(), not detour.any(ends_drag)
  claim result

  _ = put_pointer_down(edit slider, point, opening)
  if not slider.is_dragging() { return true }
  begun = copy slider
  wander(edit slider, detour)
  spec turned = slider
  _ = go_to(edit slider, point, releases)
  proof if not is_still(turned, point)
      and begun.drag is some(drag)
      and fraction_at(slider.track, point) is some(pointer) {
    length = pointer.ratio().minus(drag.origin.ratio())
    motion = turned.motion(slider.focus)
    if length.top != 0 {
      has_one_answer(motion, slider.track, length, begun.values, slider.values)
    } else if follows(motion, slider.track, length, slider.values) {
      stays_at_origin(motion, slider.track, length, slider.values)
    }
  }

  slider.values == begun.values
}

// The same goes for any point that the drag has been to, once it holds its thumbs.
pub fn revisit_restores(
  edit slider: Slider,
  point: Point,
  detour: [Event],
  releases: Bool,
) -> Bool {
  require holds_thumbs(slider), not detour.any(ends_drag)
  claim result or has_slipped(old slider, point)

  spec before = slider
  _ = go_to(edit slider, point, false)
  visited = copy slider
  wander(edit slider, detour)
  spec turned = slider
  _ = go_to(edit slider, point, releases)
  proof if not has_slipped(before, point)
      and not is_still(turned, point)
      and visited.drag is some(drag)
      and fraction_at(slider.track, point) is some(pointer) {
    length = pointer.ratio().minus(drag.origin.ratio())
    has_one_answer(
      visited.motion(visited.focus),
      slider.track,
      length,
      visited.values,
      slider.values,
    )
  }

  slider.values == visited.values
}

// If the pointer comes part of the way back, every thumb is somewhere between its old value and
// where the drag had taken it. This returns the values at `far`.
pub fn partial_retreat(edit slider: Slider, far: Point, near: Point, releases: Bool) -> List<Int> {
  require holds_thumbs(slider)
  claim if is_on_way(old slider, near, far) and not has_slipped(old slider, far) {
    is_between((old slider).start(), slider.values, result)
  }

  spec before = slider
  _ = go_to(edit slider, far, false)
  reached = copy slider.values
  spec turned = slider
  _ = go_to(edit slider, near, releases)
  proof if not has_slipped(before, far)
      and not is_still(turned, near)
      and drag_length(before, near) is some(short)
      and drag_length(before, far) is some(long)
      and is_part_of(short, long) {
    comes_back(before.motion(slider.focus), slider.track, short, long, slider.values, reached)
  }

  reached
}

// `near` is between where the drag is measured from and `far`.
spec fn is_on_way(slider: Slider, near: Point, far: Point) -> Bool {
  drag_length(slider, near) is some(short)
    and drag_length(slider, far) is some(long)
    and is_part_of(short, long)
}

// The laws above leave out a drag that has slipped, but none does while the track stays as it was.
pub fn slips_only_if_track_changes(
  edit slider: Slider,
  point: Point,
  opening: Opening,
  detour: [Event],
  other: Point,
) {
  require not slider.is_dragging(), not detour.any(ends_drag)
  claim not has_slipped(slider, other)

  _ = put_pointer_down(edit slider, point, opening)
  if not slider.is_dragging() { return }
  spec begun = slider
  wander(edit slider, detour)
  proof if is_still(slider, other) {
    level_points_agree(slider.track, point, other)
    if begun.drag is some(drag)
        and drag.hold is :thumbs(held)
        and drag_length(begun, point) is some(length) {
      if length.top == 0 {
        start_follows_no_drag(begun.motion(held), begun.track, length)
      }
    }
  }
}

fn holds_thumbs(slider: Slider) -> Bool {
  slider.track.length > 0.0 and slider.drag is some(drag) and drag.hold is :thumbs(_)
}
