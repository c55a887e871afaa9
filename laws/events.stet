// Laws about where each event takes the thumbs. These claims aren't on `handle` itself, because a
// program that claims anything about a slider would then have to prove them again, which fails (see
// slow/importer.sh).

part of proved

// A press takes hold of what's there.
pub fn press_at(edit slider: Slider, point: Point) -> Notices {
  require not slider.is_dragging()
  claim obeys_press(old slider, point, slider)

  send_press(edit slider, point, is_adding: false)
}

// Away from any thumb, an adding press adds one at the nearest stop with room, and holds it.
pub fn adding_press_at(edit slider: Slider, point: Point) -> Notices {
  require not slider.is_dragging()
  claim if slider.track.length <= 0.0 or is_on_some_thumb(old slider, point) {
    obeys_press(old slider, point, slider)
  } else {
    obeys_adding_press(old slider, point, slider)
  }

  claim result.added == slider.added_thumb()

  send_press(edit slider, point, is_adding: true)
}

// An adding press is often an ordinary one, so the two share a proof.
fn send_press(edit slider: Slider, point: Point, is_adding: Bool) -> Notices {
  require not slider.is_dragging()
  spec adds =
    is_adding and (old slider).track.length > 0.0 and not is_on_some_thumb(old slider, point)
  claim if adds {
    obeys_adding_press(old slider, point, slider)
  } else {
    obeys_press(old slider, point, slider)
  }

  claim result.added == slider.added_thumb()

  spec before = slider
  notices = slider.handle(if is_adding { :adding_press(point) } else { :press(point) })
  proof if not adds and fraction_at(slider.track, point) is some(pointer) {
    prove slider.drag is not none
    if slider.drag is some(drag) {
      prove drag.addition is none and rests_at(drag, point)
      prove is_drag_for_press(before, pointer, drag)
      prove before.start() == before.committed
      prove if drag.hold is :thumbs(_) {
        drags_focus(before, drag.origin, pointer.ratio().minus(drag.origin.ratio()), slider)
      }
    }
  }

  notices
}

// A grab takes hold of what has the focus.
pub fn grab_at(edit slider: Slider, point: Point) -> Notices {
  require not slider.is_dragging()
  claim obeys_grab(old slider, point, slider)

  slider.handle(:grab(point))
}

// Nothing moves until the pointer has left the place where it went down. From then on, held thumbs
// go to the allowed place that's nearest to where they're dragged. On a stack, the first direction
// decides which thumb is held, for the rest of the drag.
pub fn go_to(edit slider: Slider, point: Point, releases: Bool) -> Notices {
  claim obeys_pointer(old slider, point, slider)
  claim if slider.is_dragging() { has_same_start(old slider, slider) }

  slider.handle(if releases { :release(point) } else { :move(point) })
}

// A cancel takes away the thumb that the drag added, and moves the focus as a removal does.
pub fn cancel_drag(edit slider: Slider) -> Notices {
  claim slider.values == old slider.committed and result.commit is none
  claim result.removed == (old slider).added_thumb()
  claim if result.removed is some(thumb) {
    slider.values == (old slider).start().without(thumb)
      and focusing.is_focus_without(old slider.values, old slider.focus, thumb, slider.focus)
  }

  slider.handle(:cancel)
}

// A key moves the thumbs that have the focus, whenever they can move.
pub fn strike(edit slider: Slider, key: Keystroke) {
  require not slider.is_dragging()
  claim obeys_key(
    (old slider).motion(old slider.focus),
    key,
    slider.track.orientation,
    slider.controls.page_steps,
    slider.values,
  )
  claim slider.focus == old slider.focus and not slider.is_dragging()

  _ = slider.handle(:key(key))
}

pub spec fn obeys_press(before: Slider, point: Point, after: Slider) -> Bool {
  pointer = fraction_at(before.track, point) else return identical(after, before)
  drag = after.drag else return false
  drag.addition is none
    and rests_at(drag, point)
    and is_drag_for_press(before, pointer, drag)
    and match drag.hold {
      :thumbs(_) =>
        drags_focus(before, drag.origin, pointer.ratio().minus(drag.origin.ratio()), after)
      :stack(stack) => after.focus.size == 1
        and stacks.gets_focus(before.rules, before.values, stack, before.focus, after.focus[0])
    }
}

pub spec fn is_drag_for_press(slider: Slider, pointer: Fraction, drag: Drag) -> Bool {
  (values, scale, place) = (slider.values, slider.scale(), pointer.ratio())
  if slider.track.length <= 0.0 { return false }
  radius = fraction_of(slider.track, slider.controls.thumb_radius).ratio()
  if pressing.is_on_thumb(values, scale, place, radius) {
    identical(drag.origin, pointer)
      and pressing.holds_all_under(values, scale, place, radius, drag.hold)
  } else if slider.controls.drags_spans and pressing.is_in_span(values, scale, place) {
    identical(drag.origin, pointer) and pressing.holds_span(values, scale, place, drag.hold)
  } else {
    pressing.obeys_track_press(
      slider.rules,
      values,
      slider.track,
      place,
      radius,
      drag.origin.ratio(),
      drag.hold,
    )
  }
}

pub spec fn obeys_adding_press(before: Slider, point: Point, after: Slider) -> Bool {
  pointer = fraction_at(before.track, point) else return false
  (rules, values, scale) = (before.rules, before.values, before.scale())
  drag = after.drag else return identical(after, before)
    and editing.has_no_room(rules, values, scale, pointer.ratio())
  new = drag.addition else return false
  editing.is_inserted(rules, values, new)
    and editing.is_nearest_room(rules, values, scale, pointer.ratio(), new.layout[new.thumb])
    and after.values == new.layout
    and after.focus == [new.thumb]
    and identical(drag.origin, pointer)
    and rests_at(drag, point)
}

pub spec fn has_same_start(earlier: Slider, later: Slider) -> Bool {
  later.start() == earlier.start() and later.added_thumb() == earlier.added_thumb()
}

pub spec fn obeys_grab(before: Slider, point: Point, after: Slider) -> Bool {
  pointer = fraction_at(before.track, point) else return identical(after, before)
  drag = after.drag else return false
  identical(drag.origin, pointer)
    and rests_at(drag, point)
    and drag.addition is none
    and drag.hold == :thumbs(before.focus)
    and after.focus == before.focus
    and after.values == before.values
}

pub spec fn rests_at(drag: Drag, point: Point) -> Bool {
  drag.resting_at is some(place) and identical(place, point)
}

// The pointer is where it went down, along the track as that now runs, and has never left.
pub spec fn is_still(slider: Slider, point: Point) -> Bool {
  drag = slider.drag else return false
  place = drag.resting_at else return false
  match slider.track.orientation {
    :left_to_right | :right_to_left => point.x == place.x
    :bottom_to_top | :top_to_bottom => point.y == place.y
  }
}

// What a move or a release does.
pub spec fn obeys_pointer(before: Slider, point: Point, after: Slider) -> Bool {
  drag = before.drag else return is_undisturbed(before, after)
  pointer = fraction_at(before.track, point) else return is_undisturbed(before, after)
  if is_still(before, point) {
    return after.values == before.values
      and after.focus == (if drag.hold is :thumbs(held) { held } else { before.focus })
      and (after.drag is none or identical(after.drag, before.drag))
  }

  length = pointer.ratio().minus(drag.origin.ratio())
  (if after.drag is some(later) { later.resting_at is none }) and match drag.hold {
    :thumbs(held) => after.focus == held and drags_focus(before, drag.origin, length, after)
    :stack(stack) => if pull_of(before.track, before.controls, length) is some(direction)
        and any thumb in stack {
          stacks.can_move(before.rules, before.committed, thumb, direction)
        } {
      after.focus.size == 1
        and stacks.is_leaver(before.rules, before.committed, stack, after.focus[0], direction)
        and drags_focus(before, drag.origin, length, after)
    } else {
      after.values == before.values
        and after.focus == before.focus
        and if after.drag is some(later) {
          identical(later.origin, drag.origin) and later.hold == drag.hold
        }
    }
  }
}

// The direction of a drag that's longer than the stack threshold.
pub spec fn pull_of(track: Track, controls: Controls, length: Ratio) -> Direction? {
  if track.length <= 0.0 or length.top == 0 { return none }
  threshold = fraction_of(track, controls.stack_threshold).ratio()
  if length.abs().minus(threshold).top <= 0 { none } else if length.top > 0 { :up } else { :down }
}

// The thumbs that now have the focus have followed a drag of this length. If it goes on, it holds
// them.
pub spec fn drags_focus(before: Slider, origin: Fraction, length: Ratio, after: Slider) -> Bool {
  follows(before.motion(after.focus), before.track, length, after.values)
    and if after.drag is some(drag) {
      identical(drag.origin, origin) and drag.hold is :thumbs(held) and held == after.focus
    }
}

// Nothing has changed, except that a drag may have ended.
pub spec fn is_undisturbed(before: Slider, after: Slider) -> Bool {
  after.values == before.values
    and after.focus == before.focus
    and (after.drag is none or identical(after.drag, before.drag))
}
