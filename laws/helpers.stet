// The stages of a gesture, and the terms for them, that several files of laws share.

part of proved

// How the pointer goes down.
pub type Opening = press | adding_press | grab

// Sends the event that opens a gesture.
fn put_pointer_down(edit slider: Slider, point: Point, opening: Opening) -> Notices {
  require not slider.is_dragging()
  claim match opening {
    :grab => obeys_grab(old slider, point, slider)
    :adding_press if slider.track.length > 0.0 and not is_on_some_thumb(old slider, point) =>
      obeys_adding_press(old slider, point, slider)
    else => obeys_press(old slider, point, slider)
  }

  claim identical(slider.track, old slider.track) and identical(slider.rules, old slider.rules)
  claim slider.committed == old slider.committed
  claim if slider.values == old slider.values { result == Notices {} }
  claim if slider.drag is some(drag) {
    fraction_at(slider.track, point) is some(pointer)
      and rests_at(drag, point)
      and has_followed(slider, drag, pointer.ratio().minus(drag.origin.ratio()))
  }

  notices = match opening {
    :press => press_at(edit slider, point)
    :adding_press => adding_press_at(edit slider, point)
    :grab => grab_at(edit slider, point)
  }

  proof if slider.drag is some(drag) and fraction_at(slider.track, point) is some(pointer) {
    length = pointer.ratio().minus(drag.origin.ratio())
    if opening is not :grab
        and drag.addition is none
        and length.top == 0
        and drag.hold is :thumbs(held) {
      stays_at_origin(slider.motion(held), slider.track, length, slider.values)
    }
  }

  notices
}

// The thumbs are where a drag of this length puts them. Only a press on the bare track begins with
// some length, which is how it brings a thumb.
spec fn has_followed(slider: Slider, drag: Drag, length: Ratio) -> Bool {
  if length.top == 0 { return slider.values == slider.start() }
  drag.hold is :thumbs(held) and follows(slider.motion(held), slider.track, length, slider.values)
}

// Sends events that leave the drag under way.
fn wander(edit slider: Slider, detour: [Event]) {
  require slider.is_dragging(), not detour.any(ends_drag)
  claim continues_drag(old slider, slider)

  for event in detour {
    invariant continues_drag(old slider, slider)  // Only a release or a cancel ends it.

    if event is :move(point) {
      _ = go_to(edit slider, point, false)
    } else {
      _ = slider.handle(event)
    }
  }
}

// It's the same drag, though it may since have picked a thumb from a stack.
spec fn continues_drag(earlier: Slider, later: Slider) -> Bool {
  first = earlier.drag else return false
  drag = later.drag else return false
  identical(later.rules, earlier.rules)
    and identical(later.track, earlier.track)
    and later.committed == earlier.committed
    and has_same_start(earlier, later)
    and identical(drag.origin, first.origin)
    and (first.hold is :stack(_) or drag.hold == first.hold)
    and (drag.resting_at is none or (identical(drag, first) and later.values == earlier.values))
}

fn ends_drag(event: Event) -> Bool { event is :release(_) | :cancel }

// How far a point is from where the drag is measured from, as a fraction of the track.
spec fn drag_length(slider: Slider, point: Point) -> Ratio? {
  drag = slider.drag else return none
  pointer = fraction_at(slider.track, point) else return none
  pointer.ratio().minus(drag.origin.ratio())
}

// The track has changed under a pointer that's still where it went down, so what it holds isn't
// where a drag to that point would put it.
spec fn has_slipped(slider: Slider, point: Point) -> Bool {
  drag = slider.drag else return false
  :thumbs(held) = drag.hold else return false
  length = drag_length(slider, point) else return false
  is_still(slider, point) and not follows(slider.motion(held), slider.track, length, slider.values)
}

spec fn is_on_some_thumb(slider: Slider, point: Point) -> Bool {
  pointer = fraction_at(slider.track, point) else return false
  radius = fraction_of(slider.track, slider.controls.thumb_radius)
  is_on_thumb(slider.values, slider.scale(), pointer.ratio(), radius.ratio())
}
