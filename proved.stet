// Laws about the slider as its users see it. This file is only here for its proofs.

part edits, events

import ./multislider { Controls, Event, Keystroke, Notices, Point, Rules, Slider, Track }
import ./src/direction { Direction }
import ./src/drag {
  Addition, Drag, comes_back, follows, has_one_answer, is_part_of, miss, start_follows_no_drag,
  stays_at_origin,
}
import ./src/editing
import ./src/focusing
import ./src/fraction { Fraction, Ratio }
import ./src/keyboard { direction_of, obeys_key }
import ./src/motion { is_between }
import ./src/ordering { is_below }
import ./src/pressing { is_on_thumb }
import ./src/spreading
import ./src/stacks
import ./src/track {
  Scale, fraction_at, fraction_of, level_points_agree, place_of_value, value_track,
}

// No two thumbs crowd each other, even if they aren't neighbors, and only those that pass can swap.
pub proof fn thumbs_keep_clear(slider: Slider, a: Size, b: Size) {
  require a < b < slider.values.size
  claim (slider.values[a] - slider.values[b]).abs() >= slider.rules.min_gap
  claim slider.rules.meeting is :pass or slider.values[a] <= slider.values[b]

  if slider.rules.meeting is not :pass { row_rises(slider.rules, slider.values, a, b) }
}

proof fn row_rises(rules: Rules, row: [Int], a: Size, b: Size) {
  require a <= b < row.size, rules.keeps_gaps(row)
  claim row[a] <= row[b]

  if a < b { row_rises(rules, row, a, b - 1) }
}

// A thumb is never stuck. If it's dragged nearest to a stop where it fits, it goes there, and no
// other thumb moves. This says so without the terms that the claims in events.stet are written in.
pub fn drag_reaches_free_stop(
  edit slider: Slider,
  thumb: Size,
  stop: Int,
  point: Point,
  releases: Bool,
) {
  require thumb < slider.values.size
  require slider.drag is some(drag) and drag.hold == :thumbs([thumb])
  spec wanted = (old slider).start().with_item_at(thumb, stop)

  claim if slider.rules.allows(wanted) and is_dragged_to(old slider, thumb, stop, point) {
    slider.values == wanted
  }

  spec before = slider
  _ = go_to(edit slider, point, releases)
  proof if slider.rules.allows(wanted)
      and is_dragged_to(before, thumb, stop, point)
      and drag_length(before, point) is some(length) {
    motion = before.motion([thumb])
    prove follows(motion, before.track, length, slider.values)
    prove motion.can_reach(wanted)
    prove miss(motion, before.track, length, slider.values)
      <= miss(motion, before.track, length, wanted)
    prove slider.rules.stops.includes(slider.values[thumb])
    prove is_between(before.start(), slider.values, wanted)
  }
}

// Of all the stops, this one is nearest to where the drag would put the thumb.
spec fn is_dragged_to(slider: Slider, thumb: Size, stop: Int, point: Point) -> Bool {
  length = drag_length(slider, point) else return false
  if has_slipped(slider, point) { return false }
  scale = slider.scale()
  from = slider.start().get(thumb) else return false
  goal = scale.place(from).plus(length)
  every other: Int {
    if other != stop and slider.rules.stops.includes(other) {
      scale.excess(stop, goal).abs() < scale.excess(other, goal).abs()
    }
  }
}

// The track has changed under a pointer that's still where it went down, so what it holds isn't
// where a drag to that point would put it.
spec fn has_slipped(slider: Slider, point: Point) -> Bool {
  drag = slider.drag else return false
  :thumbs(held) = drag.hold else return false
  length = drag_length(slider, point) else return false
  is_still(slider, point) and not follows(slider.motion(held), slider.track, length, slider.values)
}

// An arrow likewise takes the focused thumb to the next stop, if it fits there.
pub fn arrow_reaches_free_stop(edit slider: Slider, thumb: Size, stop: Int, arrow: Keystroke) {
  require not slider.is_dragging(),
    slider.focus == [thumb],
    thumb < slider.values.size,
    arrow is :left | :right | :up | :down
  spec wanted = (old slider).values.with_item_at(thumb, stop)
  spec stops = (old slider).rules.stops
  spec is_next = direction_of(arrow, (old slider).track.orientation)
      .lead(stops.number_of((old slider).values[thumb]), stops.number_of(stop))
    == 1

  claim if is_next and slider.rules.allows(wanted) {
    slider.values == wanted and slider.committed == wanted
  }

  strike(edit slider, arrow)
}

// How the pointer goes down.
pub type Opening = press | adding_press | grab

// Wherever a drag goes, coming back to where it began puts every thumb back where the press or the
// grab left it. The pointer may come back by a move or by its release.
pub fn retreat_restores(
  edit slider: Slider,
  point: Point,
  opening: Opening,
  detour: [Event],
  releases: Bool,
) -> Bool {
  require not slider.is_dragging(), not detour.any(ends_drag)
  claim result

  begin(edit slider, point, opening)
  if not slider.is_dragging() { return true }
  begun = copy slider
  wander(edit slider, detour)
  spec turned = slider
  _ = go_to(edit slider, point, releases)
  proof if not is_still(turned, point)
      and begun.drag is some(drag)
      and fraction_at(slider.track, point) is some(pointer) {
    length = pointer.ratio().minus(drag.origin.ratio())
    motion = turned.motion(slider.focus)
    if length.top != 0 {
      has_one_answer(motion, slider.track, length, begun.values, slider.values)
    } else if follows(motion, slider.track, length, slider.values) {
      stays_at_origin(motion, slider.track, length, slider.values)
    }
  }

  slider.values == begun.values
}

// The same goes for any point that the drag has been to, once it holds its thumbs.
pub fn revisit_restores(
  edit slider: Slider,
  point: Point,
  detour: [Event],
  releases: Bool,
) -> Bool {
  require holds_thumbs(slider), not detour.any(ends_drag)
  claim result or has_slipped(old slider, point)

  spec before = slider
  _ = go_to(edit slider, point, false)
  visited = copy slider
  wander(edit slider, detour)
  spec turned = slider
  _ = go_to(edit slider, point, releases)
  proof if not has_slipped(before, point)
      and not is_still(turned, point)
      and visited.drag is some(drag)
      and fraction_at(slider.track, point) is some(pointer) {
    length = pointer.ratio().minus(drag.origin.ratio())
    has_one_answer(
      visited.motion(visited.focus),
      slider.track,
      length,
      visited.values,
      slider.values,
    )
  }

  slider.values == visited.values
}

// If the pointer comes part of the way back, every thumb is somewhere between its old value and
// where the drag had taken it. This returns the values at `far`.
pub fn partial_retreat(edit slider: Slider, far: Point, near: Point, releases: Bool) -> List<Int> {
  require holds_thumbs(slider)
  claim if is_on_way(old slider, near, far) and not has_slipped(old slider, far) {
    is_between((old slider).start(), slider.values, result)
  }

  spec before = slider
  _ = go_to(edit slider, far, false)
  reached = copy slider.values
  spec turned = slider
  _ = go_to(edit slider, near, releases)
  proof if not has_slipped(before, far)
      and not is_still(turned, near)
      and drag_length(before, near) is some(short)
      and drag_length(before, far) is some(long)
      and is_part_of(short, long) {
    comes_back(before.motion(slider.focus), slider.track, short, long, slider.values, reached)
  }

  reached
}

// `near` is between where the drag is measured from and `far`.
spec fn is_on_way(slider: Slider, near: Point, far: Point) -> Bool {
  drag_length(slider, near) is some(short)
    and drag_length(slider, far) is some(long)
    and is_part_of(short, long)
}

spec fn drag_length(slider: Slider, point: Point) -> Ratio? {
  drag = slider.drag else return none
  pointer = fraction_at(slider.track, point) else return none
  pointer.ratio().minus(drag.origin.ratio())
}

// The laws above leave out a drag that has slipped, but none does while the track stays as it was.
pub fn slips_only_if_track_changes(
  edit slider: Slider,
  point: Point,
  opening: Opening,
  detour: [Event],
  other: Point,
) {
  require not slider.is_dragging(), not detour.any(ends_drag)
  claim not has_slipped(slider, other)

  begin(edit slider, point, opening)
  if not slider.is_dragging() { return }
  spec begun = slider
  wander(edit slider, detour)
  proof if is_still(slider, other) {
    level_points_agree(slider.track, point, other)
    if begun.drag is some(drag)
        and drag.hold is :thumbs(held)
        and drag_length(begun, point) is some(length) {
      if length.top == 0 {
        start_follows_no_drag(begun.motion(held), begun.track, length)
      }
    }
  }
}

// What can happen during a click: the track is moved, resized, turned or hidden, or a move is sent
// from where the pointer already is.
pub type Stir = shift(Track) | move

// A click on a thumb, a stack or a handle changes no value, and gives no notice, whatever happens
// to the track before the release.
pub fn click_changes_nothing(
  edit slider: Slider,
  point: Point,
  opening: Opening,
  stirs: [Stir],
) -> Bool {
  require not slider.is_dragging()
  claim if opening is :grab or is_on_some_thumb(old slider, point) {
    result and slider.values == old slider.values
  }

  spec before = slider
  pressed = go_down(edit slider, point, opening)
  proof if opening is not :grab
      and is_on_some_thumb(before, point)
      and fraction_at(slider.track, point) is some(pointer)
      and slider.drag is some(drag)
      and drag.hold is :thumbs(thumbs) {
    length = pointer.ratio().minus(pointer.ratio())
    stays_at_origin(before.motion(thumbs), slider.track, length, slider.values)
  }

  was_quiet = hold_still(edit slider, point, stirs)
  released = go_to(edit slider, point, true)
  pressed == Notices {} and was_quiet and released == Notices {}
}

// Any other click commits just what its press did. This returns the values after the press.
pub fn click_commits_press(
  edit slider: Slider,
  point: Point,
  opening: Opening,
  stirs: [Stir],
) -> List<Int> {
  require not slider.is_dragging()
  claim slider.values == result and slider.committed == result

  _ = go_down(edit slider, point, opening)
  pressed = copy slider.values
  _ = hold_still(edit slider, point, stirs)
  _ = go_to(edit slider, point, true)
  pressed
}

// If any thumb under a click can move, Left or Right then moves a thumb.
pub fn click_leaves_a_live_arrow(
  edit slider: Slider,
  point: Point,
  opening: Opening,
  stirs: [Stir],
) -> Bool {
  require not slider.is_dragging(), opening is not :grab
  claim if is_on_free_thumb(old slider, point) { result }

  spec before = slider
  _ = go_down(edit slider, point, opening)
  spec pressed = slider
  prove if is_on_free_thumb(before, point) { is_on_some_thumb(before, point) }
  prove if is_on_free_thumb(before, point) { has_free_focus(before, pressed.focus) }
  prove if is_on_free_thumb(before, point) { pressed.values == before.values } by {
    if is_on_free_thumb(before, point)
        and fraction_at(slider.track, point) is some(pointer)
        and slider.drag is some(drag)
        and drag.hold is :thumbs(thumbs) {
      stays_at_origin(
        before.motion(thumbs),
        slider.track,
        pointer.ratio().minus(pointer.ratio()),
        slider.values,
      )
    }
  }

  _ = hold_still(edit slider, point, stirs)
  _ = go_to(edit slider, point, true)
  prove slider.values == pressed.values and slider.focus == pressed.focus
  prove if is_on_free_thumb(before, point) { has_free_focus(slider, slider.focus) }
  moves_a_thumb(slider, :left) or moves_a_thumb(slider, :right)
}

// So it does after a click that moves nothing, if any thumb of the nearest stack can move.
pub fn near_miss_leaves_a_live_arrow(
  edit slider: Slider,
  point: Point,
  thumb: Size,
  stirs: [Stir],
) -> Bool {
  require not slider.is_dragging()
  claim if misses_free_stack(old slider, point, thumb) and slider.values == old slider.values {
    result
  }

  spec before = slider
  _ = press_at(edit slider, point)
  spec pressed = slider
  prove if misses_free_stack(before, point, thumb) and pressed.values == before.values {
    has_free_focus(before, pressed.focus)
  } by {
    if slider.drag is some(drag) and fraction_at(slider.track, point) is some(pointer) {
      radius = fraction_of(slider.track, slider.controls.thumb_radius).ratio()
      prove drag.addition is none and before.start() == before.values
      prove if drag.hold is :thumbs(held) {
        follows(
          before.motion(held),
          before.track,
          pointer.ratio().minus(drag.origin.ratio()),
          before.values,
        )
      }

      pressing.miss_takes_stack(
        before.rules,
        before.values,
        before.track,
        pointer.ratio(),
        radius,
        drag.origin.ratio(),
        drag.hold,
        thumb,
      )
    }
  }

  _ = hold_still(edit slider, point, stirs)
  _ = go_to(edit slider, point, true)
  prove slider.values == pressed.values and slider.focus == pressed.focus
  moves_a_thumb(slider, :left) or moves_a_thumb(slider, :right)
}

// The press is on no thumb or span, and is nearest to this thumb of a stack in which one can move.
spec fn misses_free_stack(slider: Slider, point: Point, thumb: Size) -> Bool {
  pointer = fraction_at(slider.track, point) else return false
  (values, scale) = (slider.values, slider.scale())
  radius = fraction_of(slider.track, slider.controls.thumb_radius).ratio()
  not is_on_some_thumb(slider, point)
    and not (slider.controls.drags_spans and pressing.is_in_span(values, scale, pointer.ratio()))
    and pressing.is_nearest(values, scale, pointer.ratio(), thumb)
    and pressing.is_stacked(values, scale, radius, thumb)
    and any other in 0..values.size {
      pressing.is_under(values[other], scale, scale.place(values[thumb]), radius)
        and stacks.is_free(slider.rules, values, other)
    }
}

fn moves_a_thumb(slider: Slider, key: Keystroke) -> Bool {
  require not slider.is_dragging()
  claim if slider.focus.size == 1
      and key is :left | :right
      and stacks.can_move(
        slider.rules,
        slider.values,
        slider.focus[0],
        direction_of(key, slider.track.orientation),
      ) {
    result
  }

  var struck = copy slider
  strike(edit struck, key)
  struck.values != slider.values
}

spec fn has_free_focus(slider: Slider, focus: [Size]) -> Bool {
  focus.size == 1 and stacks.is_free(slider.rules, slider.values, focus[0])
}

spec fn is_on_free_thumb(slider: Slider, point: Point) -> Bool {
  pointer = fraction_at(slider.track, point) else return false
  radius = fraction_of(slider.track, slider.controls.thumb_radius)
  any thumb in 0..slider.values.size {
    pressing.is_under(slider.values[thumb], slider.scale(), pointer.ratio(), radius.ratio())
      and stacks.is_free(slider.rules, slider.values, thumb)
  }
}

// Returns whether there were no notices.
fn hold_still(edit slider: Slider, point: Point, stirs: [Stir]) -> Bool {
  proved require is_at_rest(slider, point)
  claim result and is_held_still(old slider, slider)

  var was_quiet = true
  for stir in stirs {
    invariant was_quiet and is_held_still(old slider, slider)

    match stir {
      :shift(track) => slider.track = track
      :move => if go_to(edit slider, point, false) != Notices {} { was_quiet = false }
    }
  }

  was_quiet
}

// A press on a track with no length begins no drag.
spec fn is_at_rest(slider: Slider, point: Point) -> Bool {
  if slider.drag is some(drag) {
    rests_at(drag, point) and if drag.hold is :thumbs(held) { slider.focus == held }
  }
}

spec fn is_held_still(earlier: Slider, later: Slider) -> Bool {
  identical(later.rules, earlier.rules)
    and identical(later.drag, earlier.drag)
    and later.values == earlier.values
    and later.committed == earlier.committed
    and later.focus == earlier.focus
}

spec fn is_on_some_thumb(slider: Slider, point: Point) -> Bool {
  pointer = fraction_at(slider.track, point) else return false
  radius = fraction_of(slider.track, slider.controls.thumb_radius)
  is_on_thumb(slider.values, slider.scale(), pointer.ratio(), radius.ratio())
}

fn holds_thumbs(slider: Slider) -> Bool {
  slider.track.length > 0.0 and slider.drag is some(drag) and drag.hold is :thumbs(_)
}

fn ends_drag(event: Event) -> Bool { event is :release(_) | :cancel }

fn go_down(edit slider: Slider, point: Point, opening: Opening) -> Notices {
  require not slider.is_dragging()
  claim match opening {
    :grab => obeys_grab(old slider, point, slider)
    :adding_press if slider.track.length > 0.0 and not is_on_some_thumb(old slider, point) =>
      obeys_adding_press(old slider, point, slider)
    else => obeys_press(old slider, point, slider)
  }

  claim identical(slider.track, old slider.track) and identical(slider.rules, old slider.rules)
  claim slider.committed == old slider.committed
  claim if slider.values == old slider.values { result == Notices {} }

  match opening {
    :press => press_at(edit slider, point)
    :adding_press => adding_press_at(edit slider, point)
    :grab => grab_at(edit slider, point)
  }
}

fn begin(edit slider: Slider, point: Point, opening: Opening) {
  require not slider.is_dragging()
  claim if slider.drag is some(drag) {
    fraction_at(slider.track, point) is some(pointer)
      and rests_at(drag, point)
      and has_begun(slider, drag, pointer.ratio().minus(drag.origin.ratio()))
  }

  _ = go_down(edit slider, point, opening)
  proof if slider.drag is some(drag) and fraction_at(slider.track, point) is some(pointer) {
    length = pointer.ratio().minus(drag.origin.ratio())
    if opening is not :grab
        and drag.addition is none
        and length.top == 0
        and drag.hold is :thumbs(held) {
      stays_at_origin(slider.motion(held), slider.track, length, slider.values)
    }
  }
}

// Only a press on the track begins with a drag of some length, which brings a thumb to it.
spec fn has_begun(slider: Slider, drag: Drag, length: Ratio) -> Bool {
  if length.top == 0 { return slider.values == slider.start() }
  drag.hold is :thumbs(held) and follows(slider.motion(held), slider.track, length, slider.values)
}

fn wander(edit slider: Slider, detour: [Event]) {
  require slider.is_dragging(), not detour.any(ends_drag)
  claim continues_drag(old slider, slider)

  for event in detour {
    invariant continues_drag(old slider, slider)  // Only a release or a cancel ends it.

    if event is :move(point) {
      _ = go_to(edit slider, point, false)
    } else {
      _ = slider.handle(event)
    }
  }
}

// It's the same drag, though it may since have picked a thumb from a stack.
spec fn continues_drag(earlier: Slider, later: Slider) -> Bool {
  first = earlier.drag else return false
  drag = later.drag else return false
  identical(later.rules, earlier.rules)
    and identical(later.track, earlier.track)
    and later.committed == earlier.committed
    and has_same_start(earlier, later)
    and identical(drag.origin, first.origin)
    and (first.hold is :stack(_) or drag.hold == first.hold)
    and (drag.resting_at is none or (identical(drag, first) and later.values == earlier.values))
}
