// Laws about a click, in which the pointer is released where it went down.

part of proved

// What can happen during a click: the track is moved, resized, turned or hidden, or a move is sent
// from where the pointer already is.
pub type Stir = shift(Track) | move

// A click on a thumb, a stack or a handle changes no value, and gives no notice, whatever happens
// to the track before the release.
pub fn click_changes_nothing(
  edit slider: Slider,
  point: Point,
  opening: Opening,
  stirs: [Stir],
) -> Bool {
  require not slider.is_dragging()
  claim if opening is :grab or is_on_some_thumb(old slider, point) {
    result and slider.values == old slider.values
  }

  spec before = slider
  pressed = put_pointer_down(edit slider, point, opening)
  proof if opening is not :grab
      and is_on_some_thumb(before, point)
      and fraction_at(slider.track, point) is some(pointer)
      and slider.drag is some(drag)
      and drag.hold is :thumbs(thumbs) {
    length = pointer.ratio().minus(pointer.ratio())
    stays_at_origin(before.motion(thumbs), slider.track, length, slider.values)
  }

  was_quiet = hold_still(edit slider, point, stirs)
  released = go_to(edit slider, point, true)
  pressed == Notices {} and was_quiet and released == Notices {}
}

// Any other click commits just what its press did. This returns the values after the press.
pub fn click_commits_press(
  edit slider: Slider,
  point: Point,
  opening: Opening,
  stirs: [Stir],
) -> List<Int> {
  require not slider.is_dragging()
  claim slider.values == result and slider.committed == result

  _ = put_pointer_down(edit slider, point, opening)
  pressed = copy slider.values
  _ = hold_still(edit slider, point, stirs)
  _ = go_to(edit slider, point, true)
  pressed
}

// If any thumb under a click can move, Left or Right then moves a thumb.
pub fn click_leaves_a_live_arrow(
  edit slider: Slider,
  point: Point,
  opening: Opening,
  stirs: [Stir],
) -> Bool {
  require not slider.is_dragging(), opening is not :grab
  claim if is_on_free_thumb(old slider, point) { result }

  spec before = slider
  _ = put_pointer_down(edit slider, point, opening)
  spec pressed = slider
  prove if is_on_free_thumb(before, point) { is_on_some_thumb(before, point) }
  prove if is_on_free_thumb(before, point) { has_free_focus(before, pressed.focus) }
  prove if is_on_free_thumb(before, point) { pressed.values == before.values } by {
    if is_on_free_thumb(before, point)
        and fraction_at(slider.track, point) is some(pointer)
        and slider.drag is some(drag)
        and drag.hold is :thumbs(thumbs) {
      stays_at_origin(
        before.motion(thumbs),
        slider.track,
        pointer.ratio().minus(pointer.ratio()),
        slider.values,
      )
    }
  }

  release_and_try_arrows(edit slider, point, stirs)
}

// After a click that moves nothing, Left or Right moves a thumb if any of the nearest stack can.
pub fn near_miss_leaves_a_live_arrow(
  edit slider: Slider,
  point: Point,
  thumb: Size,
  stirs: [Stir],
) -> Bool {
  require not slider.is_dragging()
  claim if misses_free_stack(old slider, point, thumb) and slider.values == old slider.values {
    result
  }

  spec before = slider
  _ = press_at(edit slider, point)
  spec pressed = slider
  prove if misses_free_stack(before, point, thumb) and pressed.values == before.values {
    has_free_focus(before, pressed.focus)
  } by {
    if slider.drag is some(drag) and fraction_at(slider.track, point) is some(pointer) {
      radius = fraction_of(slider.track, slider.controls.thumb_radius).ratio()
      prove drag.addition is none and before.start() == before.values
      prove if drag.hold is :thumbs(held) {
        follows(
          before.motion(held),
          before.track,
          pointer.ratio().minus(drag.origin.ratio()),
          before.values,
        )
      }

      pressing.miss_takes_stack(
        before.rules,
        before.values,
        before.track,
        pointer.ratio(),
        radius,
        drag.origin.ratio(),
        drag.hold,
        thumb,
      )
    }
  }

  release_and_try_arrows(edit slider, point, stirs)
}

// The press is on no thumb or span, and is nearest to this thumb of a stack in which one can move.
spec fn misses_free_stack(slider: Slider, point: Point, thumb: Size) -> Bool {
  pointer = fraction_at(slider.track, point) else return false
  (values, scale) = (slider.values, slider.scale())
  radius = fraction_of(slider.track, slider.controls.thumb_radius).ratio()
  not is_on_some_thumb(slider, point)
    and not (slider.controls.drags_spans and pressing.is_in_span(values, scale, pointer.ratio()))
    and pressing.is_nearest(values, scale, pointer.ratio(), thumb)
    and pressing.is_stacked(values, scale, radius, thumb)
    and any other in 0..values.size {
      pressing.is_under(values[other], scale, scale.place(values[thumb]), radius)
        and stacks.is_free(slider.rules, values, other)
    }
}

// Finishes a click, and returns whether Left or Right then moves a thumb.
fn release_and_try_arrows(edit slider: Slider, point: Point, stirs: [Stir]) -> Bool {
  proved require is_at_rest(slider, point)
  claim slider.values == old slider.values
  claim if has_free_focus(old slider, old slider.focus) { result }

  spec pressed = slider
  _ = hold_still(edit slider, point, stirs)
  _ = go_to(edit slider, point, true)
  prove slider.values == pressed.values and slider.focus == pressed.focus
  prove if has_free_focus(pressed, pressed.focus) { has_free_focus(slider, slider.focus) }
  moves_a_thumb(slider, :left) or moves_a_thumb(slider, :right)
}

fn moves_a_thumb(slider: Slider, key: Keystroke) -> Bool {
  require not slider.is_dragging()
  claim if slider.focus.size == 1
      and key is :left | :right
      and stacks.can_move(
        slider.rules,
        slider.values,
        slider.focus[0],
        direction_of(key, slider.track.orientation),
      ) {
    result
  }

  var struck = copy slider
  strike(edit struck, key)
  struck.values != slider.values
}

spec fn has_free_focus(slider: Slider, focus: [Size]) -> Bool {
  focus.size == 1 and stacks.is_free(slider.rules, slider.values, focus[0])
}

spec fn is_on_free_thumb(slider: Slider, point: Point) -> Bool {
  pointer = fraction_at(slider.track, point) else return false
  radius = fraction_of(slider.track, slider.controls.thumb_radius)
  any thumb in 0..slider.values.size {
    pressing.is_under(slider.values[thumb], slider.scale(), pointer.ratio(), radius.ratio())
      and stacks.is_free(slider.rules, slider.values, thumb)
  }
}

// Keeps the pointer where it went down while the stirs happen. Returns whether no notice came.
fn hold_still(edit slider: Slider, point: Point, stirs: [Stir]) -> Bool {
  proved require is_at_rest(slider, point)
  claim result and is_held_still(old slider, slider)

  var was_quiet = true
  for stir in stirs {
    invariant was_quiet and is_held_still(old slider, slider)

    match stir {
      :shift(track) => slider.track = track
      :move => if go_to(edit slider, point, false) != Notices {} { was_quiet = false }
    }
  }

  was_quiet
}

// A press on a track with no length begins no drag.
spec fn is_at_rest(slider: Slider, point: Point) -> Bool {
  if slider.drag is some(drag) {
    rests_at(drag, point) and if drag.hold is :thumbs(held) { slider.focus == held }
  }
}

spec fn is_held_still(earlier: Slider, later: Slider) -> Bool {
  identical(later.rules, earlier.rules)
    and identical(later.drag, earlier.drag)
    and later.values == earlier.values
    and later.committed == earlier.committed
    and later.focus == earlier.focus
}
