// The logic of a slider with several thumbs on one stepped track. It draws nothing: pass it your
// pointer and key events, and draw the thumbs where it says.

pub module

// An event that crashed or hung would take its caller's screen with it.
must not panic
must terminate

import ./src/direction { Direction }
import ./src/drag { Drag, follow, follows, heading }
import ./src/fraction { Fraction, Ratio }
import ./src/keyboard { after_key, obeys_key }
import ./src/motion { Motion, are_thumbs }
import ./src/picking
import ./src/problem
import ./src/rules { check_layout }
import ./src/stops
import ./src/track { Scale, fraction_at, fraction_of }

pub type Coordinate = track.Coordinate
pub type Keystroke = keyboard.Keystroke
pub type Length = track.Length
pub type Meeting = rules.Meeting
pub type Orientation = track.Orientation
pub type Point = track.Point
pub type Problem = problem.Problem
pub type Rules = rules.Rules
pub type Spacing = track.Spacing
pub type Stops = stops.Stops
pub type Track = track.Track

// How the slider responds to the pointer and the keys.
pub data Controls {
  // A press this close to a thumb's center, along the track, is on that thumb.
  thumb_radius: Length = 8.0,
  // A drag has to go farther than this before its direction picks a thumb from a stack. A few
  // pixels keep an unsteady finger from picking the wrong one.
  stack_threshold: Length = 0.0,
  // Whether a press between two thumbs drags their span, instead of bringing the nearer one to it.
  drags_spans: Bool = false,
  // How many stops Page Up and Page Down move.
  page_steps: Size = 10,
}

pub type Event =
  // The pointer went down on the slider.
  | press(Point)
  // The pointer went down on a handle of your own, and drags whatever has the focus.
  | grab(Point)
  | move(Point)
  | release(Point)
  // The drag is abandoned, by Escape or because the pointer was lost.
  | cancel
  | key(Keystroke)

// What an event changed. Each notice has all of the thumbs' values.
pub data Notices {
  // The thumbs have moved, so show these values. They may not be final.
  preview: List<Int>? = none,
  // A change is finished, so save these values or act on them.
  commit: List<Int>? = none,
}

pub type Slider {
  pub readonly rules: Rules,
  // Set this whenever the slider is moved or resized, even during a drag.
  pub track: Track,
  pub controls: Controls,
  // Each thumb's value. A thumb keeps its index here even after it has passed another.
  pub readonly values: List<Int>,
  // The values as of the last commit.
  pub readonly committed: List<Int>,
  // The indexes of the thumbs that keys move: those that were last dragged or given the focus.
  pub readonly focus: List<Size> = [0],
  internal readonly drag: Drag? = none,
}
  // Every thumb rests on an allowed stop, with all gaps respected.
  claim @rules.allows(@values) and @rules.allows(@committed)
  claim @values.size == @committed.size
  // Only a drag has values that aren't committed.
  claim @drag is not none or @values == @committed
  // The thumbs that have the focus or are held always exist.
  claim are_thumbs(@focus, @values.size)
  claim if @drag is some(drag) { drag.hold.is_valid(@committed) }
  // Nothing moves until a thumb has been picked from a stack.
  claim if @drag is some(drag) and drag.hold is :stack(_) { @values == @committed }
  // The rules are always those that the author declared.
  claim every method { identical(@rules, old @rules) }

// Makes a slider with a thumb at each value. Values that break the rules are refused, not adjusted.
pub fn Slider.new(
  take rules: Rules,
  values: [Int],
  track: Track,
  controls: Controls = Controls {},
) -> Slider fails Problem {
  claim if succeeds {
    result.values == values and result.committed == values and identical(result.rules, old rules)
  }

  check_layout(rules, values)
  Slider { rules, track, controls, values, committed: values }
}

// Replaces the thumbs, as when someone types a price or adds a color to a gradient. This ends any
// drag, and gives no notices. If the number of thumbs changes, the first one gets the focus.
pub fn Slider.set_values(edit self, values: [Int]) fails Problem {
  claim if succeeds {
    @values == values and @committed == values and not @is_dragging()
  }

  claim if fails { identical(self, old self) }

  check_layout(@rules, values)
  if values.size != @values.size {
    @focus = [0]
  } else if values != @values {
    @focus = picking.refit_span(values, @focus)
  }

  @values = values
  @committed = values
  @drag = none
}

// Returns where to draw the center of each thumb: its x, or its y on a vertical track.
pub fn Slider.positions(self) -> List<F64> { @values.map(value => @scale().position(value)) }

// Returns where to draw a stop's tick or label, or none if the value isn't a stop.
pub fn Slider.position_of(self, value: Int) -> F64? {
  if @rules.stops.has(value) { @scale().position(value) } else { none }
}

pub fn Slider.is_dragging(self) -> Bool { @drag is not none }

// Has keys move this thumb.
pub fn Slider.focus_thumb(edit self, thumb: Size) {
  require thumb < @values.size

  @focus = [thumb]
}

// Has keys move these two thumbs, and all that are now between them, as one.
pub fn Slider.focus_span(edit self, one: Size, other: Size) {
  require one < @values.size and other < @values.size

  @focus = picking.span_between(@values, one, other)
}

// Applies an event, and says what it changed. During a drag, keys and further presses are ignored.
pub fn Slider.handle(edit self, event: Event) -> Notices {
  // Every change has a preview, and every change of the committed values has a commit.
  claim notice_tells(result.preview, old @values, @values)
  claim notice_tells(result.commit, old @committed, @committed)

  // Nothing is committed during a drag, and nothing is left uncommitted after one.
  claim @committed == if @is_dragging() { old @committed } else { @values }
  claim if event is :move(_) { @is_dragging() == (old self).is_dragging() }
  claim if event is :release(_) | :cancel { not @is_dragging() }

  // Unless thumbs push, only those that are held leave their committed values.
  claim if @rules.meeting is not :push and @values != old @values {
    every thumb in 0..@values.size {
      @values[thumb] == (old @committed)[thumb] or @focus.has(thumb)
    }
  }

  // A press takes hold of what's there, and a grab of what has the focus.
  claim if event is :press(point) and not (old self).is_dragging() {
    obeys_press(old self, point, self)
  }

  claim if event is :grab(point) and not (old self).is_dragging() {
    obeys_grab(old self, point, self)
  }

  // Held thumbs go to the allowed place that's nearest to where they're dragged. On a stack, the
  // first direction decides which thumb is held, for the rest of the drag.
  claim if event is :move(point) | :release(point) { obeys_pointer(old self, point, self) }

  // A key moves the thumbs that have the focus, whenever they have room.
  claim if event is :key(key) and not (old self).is_dragging() {
    obeys_key((old self).motion(old @focus), key, @track.orientation, @controls.page_steps, @values)
      and @focus == old @focus
      and not @is_dragging()
  }

  claim if event is :key(_) | :press(_) | :grab(_) and (old self).is_dragging() {
    identical(self, old self)
  }

  claim identical(@track, old @track) and identical(@controls, old @controls)

  // A canceled drag changes nothing.
  claim if event is :cancel { @values == old @committed and result.commit is none }

  before = copy @values
  match event {
    :press(point) => @press(point)
    :grab(point) => @grab(point)
    :move(point) => @drag_to(point)
    :release(point) => {
      @drag_to(point)
      @drag = none
    }
    :cancel => @cancel()
    :key(key) => if not @is_dragging() {
      @values = after_key(@motion(@focus), key, @track.orientation, @controls.page_steps)
    }
  }

  var notices = Notices {}
  if @values != before { notices.preview = @values }
  if @drag is none and @values != @committed {
    @committed = @values
    notices.commit = @values
  }

  notices
}

spec fn notice_tells(notice: List<Int>?, before: [Int], after: [Int]) -> Bool {
  if notice is some(values) { values == after and after != before } else { after == before }
}

internal spec fn obeys_press(before: Slider, point: Point, after: Slider) -> Bool {
  pointer = fraction_at(before.track, point) else return identical(after, before)
  drag = after.drag else return false
  is_drag_for_press(before, pointer, drag) and match drag.hold {
    :thumbs(_) =>
      drags_focus(before, drag.origin, pointer.ratio().minus(drag.origin.ratio()), after)
    :stack(stack) => after.focus.size == 1 and stack.has(after.focus[0])
  }
}

internal spec fn is_drag_for_press(slider: Slider, pointer: Fraction, drag: Drag) -> Bool {
  (values, scale, place) = (slider.values, slider.scale(), pointer.ratio())
  if slider.track.length == 0.0 { return false }
  radius = fraction_of(slider.track, slider.controls.thumb_radius).ratio()
  if picking.is_on_thumb(values, scale, place, radius) {
    identical(drag.origin, pointer)
      and picking.holds_all_under(values, scale, place, radius, drag.hold)
  } else if slider.controls.drags_spans and picking.is_in_span(values, scale, place) {
    identical(drag.origin, pointer) and picking.holds_span(values, scale, place, drag.hold)
  } else {
    picking.brings_nearest(values, scale, place, drag)
  }
}

internal spec fn obeys_grab(before: Slider, point: Point, after: Slider) -> Bool {
  pointer = fraction_at(before.track, point) else return identical(after, before)
  drag = after.drag else return false
  identical(drag.origin, pointer)
    and drag.hold == :thumbs(before.focus)
    and after.focus == before.focus
    and after.values == before.values
}

// What a move or a release does.
internal spec fn obeys_pointer(before: Slider, point: Point, after: Slider) -> Bool {
  drag = before.drag else return is_undisturbed(before, after)
  pointer = fraction_at(before.track, point) else return is_undisturbed(before, after)
  length = pointer.ratio().minus(drag.origin.ratio())
  match drag.hold {
    :thumbs(held) => after.focus == held and drags_focus(before, drag.origin, length, after)
    :stack(stack) => {
      threshold = fraction_of(before.track, before.controls.stack_threshold).ratio()
      direction: Direction = if length.top > 0 { :up } else { :down }
      if length.top != 0 and length.abs().minus(threshold).top > 0 and any thumb in stack {
        picking.can_move(before.rules, before.committed, thumb, direction)
      } {
        after.focus.size == 1
          and picking.is_leaver(before.rules, before.committed, stack, after.focus[0], direction)
          and drags_focus(before, drag.origin, length, after)
      } else {
        is_undisturbed(before, after)
      }
    }
  }
}

// The thumbs that now have the focus have followed a drag of this length. If it goes on, it holds
// them.
internal spec fn drags_focus(
  before: Slider,
  origin: Fraction,
  length: Ratio,
  after: Slider,
) -> Bool {
  follows(before.motion(after.focus), before.track, length, after.values)
    and if after.drag is some(drag) {
      identical(drag.origin, origin) and drag.hold is :thumbs(held) and held == after.focus
    }
}

// Nothing has changed, except that a drag may have ended.
internal spec fn is_undisturbed(before: Slider, after: Slider) -> Bool {
  after.values == before.values
    and after.focus == before.focus
    and (after.drag is none or identical(after.drag, before.drag))
}

fn Slider.press(edit self, point: Point) {
  claim if (old self).is_dragging() {
    identical(self, old self)
  } else {
    obeys_press(old self, point, self)
  }

  if @is_dragging() { return }
  pointer = fraction_at(@track, point) else return
  drag = @drag_for_press(pointer)

  // A click may never pick a thumb from a stack, but the keys should still move one of them.
  if drag.hold is :stack(stack) and not stack.any(thumb => @focus == [thumb]) {
    @focus = stack.last_items(1)
  }

  @drag = drag
  @drag_to(point)
}

fn Slider.drag_for_press(self, pointer: Fraction) -> Drag {
  require @track.length > 0.0
  claim is_drag_for_press(self, pointer, result)

  radius = fraction_of(@track, @controls.thumb_radius)
  if picking.press_on_thumb(@values, @scale(), pointer, radius) is some(drag) { return drag }
  if @controls.drags_spans and picking.press_on_span(@values, @scale(), pointer) is some(drag) {
    return drag
  }

  picking.press_on_track(@values, @scale(), pointer)
}

fn Slider.grab(edit self, point: Point) {
  if @is_dragging() { return }
  origin = fraction_at(@track, point) else return
  @drag = Drag { origin, hold: :thumbs(@focus) }
}

fn Slider.drag_to(edit self, point: Point) {
  claim obeys_pointer(old self, point, self)

  edit drag = @drag else return
  pointer = fraction_at(@track, point) else return
  origin = drag.origin
  if drag.hold is :stack(stack) {
    threshold = fraction_of(@track, @controls.stack_threshold)
    if pointer.minus(origin).abs().compare(threshold) <= 0 { return }
    direction = heading(origin, pointer) else return
    thumb = picking.leaver(@rules, @committed, stack, direction) else return
    drag.hold = :thumbs([thumb])
  }

  :thumbs(held) = drag.hold else return
  @focus = held
  @values = follow(@motion(held), @track, origin, pointer)
}

fn Slider.cancel(edit self) {
  drag = @drag else return

  // The focus may have been given during the drag, to a span of the layout that's being abandoned.
  if @values != @committed and drag.hold != :thumbs(@focus) {
    @focus = picking.refit_span(@committed, @focus)
  }

  @values = @committed
  @drag = none
}

internal fn Slider.scale(self) -> Scale { Scale { track: @track, stops: @rules.stops } }

internal fn Slider.motion(self, held: [Size]) -> Motion {
  Motion { rules: @rules, start: @committed, held }
}
