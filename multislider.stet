// The logic of a slider with several thumbs on one stepped track. It draws nothing: pass it your
// pointer and key events, and draw the thumbs where it says.

pub module

// An event that crashed or hung would take its caller's screen with it.
must not panic
must terminate

import ./src/drag {
  Addition, Drag, follow, follows, held_stay_in_order, keeps_order, others_stay_in_order,
}
import ./src/editing { add_near, after_typing }
import ./src/focusing
import ./src/fraction { Fraction }
import ./src/keyboard { after_key }
import ./src/motion { Motion }
import ./src/ordering { are_thumbs, is_in_track_order, is_span, sorted_on_track, span_between }
import ./src/pressing { Grip }
import ./src/problem
import ./src/rules { check_layout }
import ./src/spreading { after_spreading }
import ./src/stacks
import ./src/stops
import ./src/track { Scale, are_level, fraction_at, fraction_of, fraction_of_value, value_track }

pub type Coordinate = track.Coordinate
pub type Keystroke = keyboard.Keystroke
pub type Length = track.Length
pub type Meeting = rules.Meeting
pub type Orientation = track.Orientation
pub type Point = track.Point
pub type Problem = problem.Problem
pub type Rules = rules.Rules
pub type Spacing = track.Spacing
pub type Stops = stops.Stops
pub type Track = track.Track

// How the slider responds to the pointer and the keys.
pub data Controls {
  // A press this close to a thumb's center, along the track, is on that thumb.
  thumb_radius: Length = 8.0,
  // A drag has to go farther than this before its direction picks a thumb from a stack. A few
  // pixels keep an unsteady finger from picking the wrong one.
  stack_threshold: Length = 0.0,
  // Whether a press between two thumbs drags their span, instead of bringing the nearer one to it.
  drags_spans: Bool = false,
  // How many stops Page Up and Page Down move.
  page_steps: Size = 10,
}

pub type Event =
  // The pointer went down on the slider.
  | press(Point)
  // The same, but where there's no thumb it adds one and drags that.
  | adding_press(Point)
  // The pointer went down on a handle of your own, and drags whatever has the focus.
  | grab(Point)
  | move(Point)
  | release(Point)
  // The drag is abandoned, by Escape or because the pointer was lost.
  | cancel
  | key(Keystroke)

// What an event or an edit changed. A preview or a commit has all of the thumbs' values.
pub data Notices {
  // The thumbs have moved, so show these values. They may not be final.
  preview: List<Int>? = none,
  // A change is finished, so save these values or act on them.
  commit: List<Int>? = none,
  // The preview has a new thumb at this index, so insert its color or label there.
  added: Size? = none,
  // The thumb that had this index is gone from the preview, so delete its color or label.
  removed: Size? = none,
}

pub type Slider {
  pub readonly rules: Rules,
  // Set this whenever the slider is moved or resized, even during a drag.
  pub track: Track,
  pub controls: Controls,
  // Each thumb's value. A thumb keeps its index here even after it has passed another.
  pub readonly values: List<Int>,
  // The values as of the last commit.
  pub readonly committed: List<Int>,
  // The indexes of the thumbs that keys move: those that were last dragged or given the focus. They
  // go from the lowest on the track to the highest.
  pub readonly focus: List<Size> = [0],
  internal readonly drag: Drag? = none,
}
  // Every thumb rests on an allowed stop, with all gaps respected.
  claim @rules.accepts(@values) and @rules.allows(@committed)
  // Only a thumb that a drag has added is missing from the committed values, and the drag holds it.
  claim if @drag is some(drag) and drag.addition is some(new) {
    new.extends(@committed)
      and @committed.size > 0
      and @rules.allows(new.layout)
      and @values.size == new.layout.size
      and drag.hold == :thumbs([new.thumb])
  } else {
    @values.size == @committed.size
  }

  // Only a drag has values that aren't committed.
  claim @drag is not none or @values == @committed
  // The thumbs that have the focus or are held always exist.
  claim are_thumbs(@focus, @values.size)
  claim if @drag is some(drag) { drag.hold.is_valid(drag.start(@committed)) }
  // A span's first and last thumbs are its lowest and highest, whatever came before.
  claim is_in_track_order(@values, @focus)
  claim if @drag is some(drag) and drag.hold is :thumbs(held) {
    keeps_order(drag.start(@committed), held, @values)
  }

  // Nothing moves until a thumb has been picked from a stack.
  claim if @drag is some(drag) and drag.hold is :stack(_) { @values == @committed }
  // The rules are always those that the author declared.
  claim every method { identical(@rules, old @rules) }

// Makes a slider with a thumb at each value. Values that break the rules are refused, not adjusted.
pub fn Slider.new(
  take rules: Rules,
  values: [Int],
  track: Track,
  controls: Controls = Controls {},
) -> Slider fails Problem {
  claim succeeds == (old rules).accepts(values)
  claim if succeeds {
    result.values == values and result.committed == values and identical(result.rules, old rules)
  }

  check_layout(rules, values)
  Slider { rules, track, controls, values, committed: values }
}

// Replaces the thumbs, as when a saved filter is loaded. This ends any drag, and gives no notices.
// If the number of thumbs changes, the first one gets the focus.
// Passing back the values that are showing changes nothing, so a drag goes on.
pub fn Slider.set_values(edit self, values: [Int]) fails Problem {
  claim succeeds == @rules.accepts(values)
  claim if values == old @values { succeeds and identical(self, old self) }
  claim if succeeds and values != old @values {
    @values == values and @committed == values and not @is_dragging()
  }

  claim if fails { identical(self, old self) }

  if values == @values { return }
  check_layout(@rules, values)
  @focus = if values.size == @values.size { focusing.refit_span(values, @focus) } else { [0] }
  @values = values
  @committed = values
  @drag = none
}

// Takes a thumb to the allowed place that's nearest in value to a number, as a drag would, and
// gives it the focus. A tie goes to the shorter move.
pub fn Slider.type_value(edit self, thumb: Int, number: Int) -> Notices fails Problem {
  typed = @editable(thumb)
  @finish_edit(after_typing(@motion([typed]), number), [typed])
}

// Adds a thumb on the stop that's nearest in value to a number, and gives it the focus. That stop
// has to keep all gaps, with no thumb between it and the number. A tie goes to the lower stop.
pub fn Slider.add_thumb(edit self, number: Int) -> Notices fails Problem {
  if @is_dragging() { fail :dragging }
  pointer = fraction_of_value(@rules.stops, number)
  addition = add_near(@rules, @values, value_track, pointer) else fail :no_room(number)
  Notices { ..@finish_edit(addition.layout, [addition.thumb]), added: addition.thumb }
}

// Removes a thumb, unless it's the only one or that would leave too wide a gap. If no other has the
// focus, the next lower thumb on the track gets it, or else the next higher.
pub fn Slider.remove_thumb(edit self, thumb: Int) -> Notices fails Problem {
  removed = @editable(thumb)
  if @values.size == 1 { fail :only_thumb }
  var rest = copy @values
  rest.remove(removed)
  check_layout(@rules, rest)
  Notices { ..@finish_edit(rest, focusing.focus_without(@values, @focus, removed)), removed }
}

// Spaces the thumbs evenly on the screen between the lowest and the highest, unless that would
// break a gap. Each takes the nearest stop, and a tie goes to the lower. The same thumbs keep the
// focus.
pub fn Slider.spread_thumbs(edit self) -> Notices fails Problem {
  if @is_dragging() { fail :dragging }
  layout = after_spreading(@values, @scale())
  check_layout(@rules, layout)

  // Passing thumbs that land on one stop may swap their order.
  @finish_edit(layout, sorted_on_track(layout, @focus))
}

// Returns the thumb that an edit names, or fails if it can't be edited.
fn Slider.editable(self, thumb: Int) -> Size fails Problem {
  if @is_dragging() { fail :dragging }
  if thumb < 0 or thumb >= @values.size { fail :no_such_thumb(thumb) }
  thumb
}

// An edit is previewed and committed at once.
fn Slider.finish_edit(edit self, values: [Int], focus: [Size]) -> Notices {
  proved require @drag is none and @rules.accepts(values) and are_thumbs(focus, values.size)
  proved require is_in_track_order(values, focus)

  @focus = focus
  if values == @values { return Notices {} }
  @values = values
  @committed = values
  Notices { preview: @values, commit: @values }
}

// Returns where to draw the center of each thumb: its x, or its y on a vertical track.
pub fn Slider.positions(self) -> List<F64> { @values.map(value => @scale().position(value)) }

// Returns where to draw a stop's tick or label, or none if the value isn't a stop.
pub fn Slider.position_of(self, value: Int) -> F64? {
  if @rules.stops.has(value) { @scale().position(value) } else { none }
}

pub fn Slider.is_dragging(self) -> Bool { @drag is not none }

// Has keys move this thumb.
pub fn Slider.focus_thumb(edit self, thumb: Size) {
  require thumb < @values.size
  claim @focus == [thumb] and differs_only_in_focus(old self, self)

  @focus = [thumb]
}

// Has keys move these two thumbs, and all that are now between them, as one.
pub fn Slider.focus_span(edit self, one: Size, other: Size) {
  require one < @values.size and other < @values.size
  claim is_span(@values, one, other, @focus) and differs_only_in_focus(old self, self)

  @focus = span_between(@values, one, other)
}

spec fn differs_only_in_focus(before: Slider, after: Slider) -> Bool {
  after.values == before.values
    and after.committed == before.committed
    and identical(after.drag, before.drag)
    and identical(after.track, before.track)
    and identical(after.controls, before.controls)
}

// Applies an event, and says what it changed. During a drag, keys and further presses are ignored.
// laws/events.stet claims where each event takes the thumbs.
pub fn Slider.handle(edit self, event: Event) -> Notices {
  // Every change has a preview, and every change of the committed values has a commit.
  claim notice_tells(result.preview, old @values, @values)
  claim notice_tells(result.commit, old @committed, @committed)

  // Nothing is committed during a drag, and nothing is left uncommitted after one.
  claim @committed == if @is_dragging() { old @committed } else { @values }
  claim if event is :move(_) { @is_dragging() == (old self).is_dragging() }
  claim if event is :release(_) | :cancel { not @is_dragging() }

  // Unless thumbs push, only those that are held leave the values that they started with.
  claim if @rules.meeting is not :push
      and @values != old @values
      and @values.size == old @values.size {
    every thumb in 0..@values.size {
      @values[thumb] == (old self).start()[thumb] or @focus.has(thumb)
    }
  }

  // A thumb comes or goes only with a notice of its index, and one that comes moves no other.
  claim if result.added is some(thumb) {
    event is :adding_press(_) and thumb < @values.size and @values.without(thumb) == old @values
  }

  claim result.removed == if event is :cancel { (old self).added_thumb() } else { none }
  claim (result.added is none and result.removed is none) == (@values.size == old @values.size)

  // A drag ignores keys and further presses.
  claim if event is :key(_) | :press(_) | :adding_press(_) | :grab(_) and (old self).is_dragging() {
    identical(self, old self)
  }

  claim identical(@track, old @track) and identical(@controls, old @controls)

  // A canceled drag changes nothing.
  claim if event is :cancel { @values == old @committed and result.commit is none }

  before = copy @values
  var notices = Notices {}
  match event {
    :adding_press(point) if @is_on_bare_track(point) => notices.added = @add_at(point)
    :press(point) | :adding_press(point) => @press(point)
    :grab(point) => @grab(point)
    :move(point) => @move(point)
    :release(point) => {
      @move(point)
      @drag = none
    }
    :cancel => notices.removed = @cancel()
    :key(key) => if not @is_dragging() {
      @values = after_key(@motion(@focus), key, @track.orientation, @controls.page_steps)
    }
  }

  if @values != before { notices.preview = @values }
  if @drag is none and @values != @committed {
    @committed = @values
    notices.commit = @values
  }

  notices
}

spec fn notice_tells(notice: List<Int>?, before: [Int], after: [Int]) -> Bool {
  if notice is some(values) { values == after and after != before } else { after == before }
}

// Takes hold of what's at a point. A thumb that's taken from afar follows the pointer at once.
fn Slider.press(edit self, point: Point) {
  if @is_dragging() { return }
  pointer = fraction_at(@track, point) else return
  @take_hold(point, pointer)
  @drag_to(pointer)
}

// This would be one line of `press`, but an importer's proof then can't show that the grip is
// valid. See slow/importer.sh.
fn Slider.take_hold(edit self, point: Point, pointer: Fraction) {
  require @track.length > 0.0
  proved require @drag is none

  @begin_drag(@grip_at(pointer), point)
}

// Returns what a press takes: what it's on, or else the span around it, or else what's nearest.
fn Slider.grip_at(self, pointer: Fraction) -> Grip {
  require @track.length > 0.0
  claim if result.hold is :stack(_) { identical(result.origin, pointer) }

  // An importer's proof needs this claim. See slow/importer.sh.
  claim result.hold.is_valid(@values)

  radius = fraction_of(@track, @controls.thumb_radius)
  if pressing.press_on_thumb(@values, @scale(), pointer, radius) is some(grip) { return grip }
  if @controls.drags_spans and pressing.press_on_span(@values, @scale(), pointer) is some(grip) {
    return grip
  }

  pressing.press_on_track(@rules, @values, @track, pointer, radius)
}

// The track has a length, and no thumb is within the radius of the point.
fn Slider.is_on_bare_track(self, point: Point) -> Bool {
  pointer = fraction_at(@track, point) else return false
  radius = fraction_of(@track, @controls.thumb_radius)
  pressing.thumbs_near(@values, @scale(), pointer, radius).is_empty()
}

// Adds a thumb and holds it, if there's room, and returns its index.
fn Slider.add_at(edit self, point: Point) -> Size? {
  if @is_dragging() { return none }
  origin = try fraction_at(@track, point)
  addition = try add_near(@rules, @values, @track, origin)
  thumb = addition.thumb
  @begin_drag(Grip { origin, hold: :thumbs([thumb]) }, point, addition)
  thumb
}

fn Slider.grab(edit self, point: Point) {
  if @is_dragging() { return }
  origin = fraction_at(@track, point) else return
  @begin_drag(Grip { origin, hold: :thumbs(@focus) }, point)
}

// Every drag begins here, with the pointer at rest where it went down.
fn Slider.begin_drag(edit self, take grip: Grip, point: Point, take addition: Addition? = none) {
  proved require @drag is none
  proved require if addition is some(new) {
    new.extends(@values) and @rules.allows(new.layout) and grip.hold == :thumbs([new.thumb])
  } else {
    grip.hold.is_valid(@values)
  }

  if addition is some(new) {
    @values = new.layout
    @focus = [new.thumb]
  } else if grip.hold is :stack(stack) {
    // A click may never pick a thumb from a stack, but the keys should still move one of them.
    @focus = [stacks.focus_in_stack(@rules, @values, stack, @focus)]
  }

  @drag = Drag { origin: grip.origin, hold: grip.hold, resting_at: point, addition }
}

// A pointer that hasn't left the place where it went down only gives the focus back to what's held.
fn Slider.move(edit self, point: Point) {
  edit drag = @drag else return
  pointer = fraction_at(@track, point) else return
  if drag.resting_at is some(place) and are_level(@track, place, point) {
    if drag.hold is :thumbs(held) {
      proof held_stay_in_order(drag.start(@committed), held, @values)
      @focus = held
    }

    return
  }

  drag.resting_at = none
  @pick_from_stack(pointer)
  @drag_to(pointer)
}

// If the drag holds a stack and has shown which of its thumbs is meant, it now holds just that one.
fn Slider.pick_from_stack(edit self, pointer: Fraction) {
  require @track.length > 0.0

  edit drag = @drag else return
  :stack(stack) = drag.hold else return
  threshold = fraction_of(@track, @controls.stack_threshold)
  direction = stacks.pull(drag.origin, pointer, threshold) else return
  thumb = stacks.leaver(@rules, @committed, stack, direction) else return
  drag.hold = :thumbs([thumb])
}

// Has the held thumbs follow the pointer, and gives them the focus. A stack stays where it is.
fn Slider.drag_to(edit self, pointer: Fraction) {
  require @track.length > 0.0

  // These spare the proofs about a press from looking inside.
  claim identical(@drag, old @drag)
  claim if old @drag is some(drag) and drag.hold is :thumbs(held) {
    @focus == held
      and follows(
        (old self).motion(held),
        @track,
        pointer.ratio().minus(drag.origin.ratio()),
        @values,
      )
  } else {
    identical(self, old self)
  }

  // An importer's proof needs this claim. See slow/importer.sh.
  claim if @rules.meeting is not :push and @values != old @values {
    every thumb in 0..@values.size {
      @values[thumb] == (old self).start()[thumb] or @focus.has(thumb)
    }
  }

  drag = @drag else return
  :thumbs(held) = drag.hold else return
  start = drag.start(@committed)
  @focus = held
  @values = follow(Motion { rules: @rules, start, held }, @track, drag.origin, pointer)
  proof held_stay_in_order(start, held, @values)
}

// Returns the index of the thumb that it took away, if the drag had added one.
fn Slider.cancel(edit self) -> Size? {
  drag = try @drag
  removed = drag.addition?.thumb
  if removed is some(thumb) {
    @focus = focusing.focus_without(@values, @focus, thumb)
    proof others_stay_in_order(drag.start(@committed), thumb, @values, @focus)
  } else if @values != @committed and drag.hold != :thumbs(@focus) {
    // The focus was given during the drag, to a span of the layout that's being abandoned.
    @focus = focusing.refit_span(@committed, @focus)
  }

  @values = @committed
  @drag = none
  removed
}

internal fn Slider.scale(self) -> Scale { Scale { track: @track, stops: @rules.stops } }

// The thumb that the drag has added, which isn't committed.
internal spec fn Slider.added_thumb(self) -> Size? { (try (try @drag).addition).thumb }

// The layout that the next move is worked out from.
internal fn Slider.start(self) -> [Int] {
  if @drag is some(drag) { drag.start(@committed) } else { @committed }
}

internal fn Slider.motion(self, held: [Size]) -> Motion {
  Motion { rules: @rules, start: @start(), held }
}
