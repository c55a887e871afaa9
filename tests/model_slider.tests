// A plain model of a whole slider, written from README.md and NOTES.md. It chooses each layout from
// the list of all that are allowed, and uses none of the package's logic.

import multislider { Keystroke, Notices, Point }

import ./model { World }
import ./screen { Screen }
import ./steps { Step }

pub data ModelSlider {
  screen: Screen,
  layouts: List<List<Int>>,
  values: List<Int>,
  committed: List<Int>,
  // The committed values, and any thumb that the drag has added.
  start: List<Int>,
  focus: List<Size> = [0],
  gesture: Gesture? = none,
  // Where the pointer last went down, and whether it has left that place since.
  down: Point = Point {},
  has_left: Bool = false,
}

// A drag is measured from `part / whole` of the way along the track, which a resize doesn't change.
// On a stack it holds nothing yet.
pub data Gesture {
  part: Int,
  whole: Int,
  held: List<Size> = [],
  stack: List<Size> = [],
  has_added: Bool = false,
}

// Returns none if the step is refused.
pub fn ModelSlider.apply(edit self, step: Step) -> Notices? {
  (shown, saved) = (copy @values, copy @committed)
  var added: Size? = none, removed: Size? = none
  can_begin = @gesture is none and @screen.length > 0
  if can_begin and step is :event(:press(point) | :adding_press(point) | :grab(point)) {
    (@down, @has_left) = (point, false)
  }

  match step {
    :event(:press(point)) => if can_begin { @press(@screen.spot(point)) }
    :event(:adding_press(point)) => if can_begin { added = @adding_press(@screen.spot(point)) }
    :event(:grab(point)) => if can_begin {
      @gesture = Gesture { part: @screen.spot(point), whole: @screen.length, held: @focus }
    }
    :event(:move(point)) => @move(@screen.spot(point))
    :event(:release(point)) => {
      @move(@screen.spot(point))
      @gesture = none
    }
    :event(:cancel) => if @gesture.take() is some(gesture) {
      if gesture.has_added {
        @remove(gesture.held[0])
        removed = gesture.held[0]
      }

      @values = @committed
      if not gesture.has_added and @values != shown and @focus != gesture.held { @refit_focus() }
    }
    :event(:key(key)) => if @gesture is none { @values = @after_key(key) }
    :resize(track, controls) => @screen = Screen(@screen.world, track, controls)
    :focus_thumb(thumb) => @focus = [thumb]
    :focus_span(one, other) => @focus = @span(one, other)
    :set(values) => {
      if not @screen.world.allows(values) { return none }
      if values != @values { @set(values) }
      return Notices {}
    }
    :type_value(thumb, number) => {
      if @gesture is not none or @values.get(thumb) is none { return none }
      @type_value(thumb, number)
    }
    :add(number) => {
      if @gesture is not none { return none }
      added = try @add(stop => stop - number)
    }
    :remove(thumb) => {
      if @gesture is not none or @values.get(thumb) is none { return none }
      if not @screen.world.allows(@values[..thumb] + @values[thumb + 1..]) { return none }
      @remove(thumb)
      removed = thumb
    }
    :spread => {
      if @gesture is not none or not @screen.world.allows(@spread_values()) { return none }
      @values = @spread_values()
    }
  }

  // Whatever has moved, the focus goes from its lowest thumb to its highest.
  @focus = @thumbs().filter(i => @focus.has(i))
  if @gesture is none { (@committed, @start) = (@values, @values) }
  Notices {
    preview: if @values != shown { some(copy @values) } else { none },
    commit: if @committed != saved { some(copy @committed) } else { none },
    added,
    removed,
  }
}

fn ModelSlider.set(edit self, values: [Int]) {
  before = replace(edit @values, values)
  (@committed, @start, @gesture) = (values, values, none)
  if values.size != before.size {
    @list_layouts()
    @focus = [0]
  } else {
    @refit_focus()
  }
}

fn ModelSlider.type_value(edit self, thumb: Size, number: Int) {
  @focus = [thumb]
  @values = @moves([thumb])
    .values()
    .sorted_by(
      layout => ((layout[thumb] - number).abs(), (layout[thumb] - @values[thumb]).abs())
    )[0]
}

// `offset` says how far a stop is above the number or the pointer. This returns the new index.
fn ModelSlider.add(edit self, offset: fn(Int) -> Int) -> Size? {
  world = copy @screen.world
  free = world.stops.filter(stop => {
    (low, high) = (min(offset(stop), 0), max(offset(stop), 0))
    world.allows((@values + [stop]).sorted())
      and not @values.any(value => low < offset(value) < high)
  })

  stop = try free.sorted_by(other => (offset(other).abs(), other)).first()
  thumb: Size = @values.count(value => world.meeting is :pass or value <= stop)
  @values.insert(thumb, stop)
  @focus = [thumb]
  @list_layouts()
  thumb
}

fn ModelSlider.remove(edit self, thumb: Size) {
  if @focus == [thumb] {
    thumbs = @thumbs()
    at = thumbs.find(thumb) else never
    @focus = [thumbs[..at].last() else thumbs[at + 1]]
  }

  survivors = List.filled_by(@values.size, i => Size(i)).filter(i => i != thumb)
  @focus = @focus.filter_map(i => survivors.find(i))
  @values = survivors.map(i => @values[i])
  @list_layouts()
}

fn ModelSlider.spread_values(self) -> List<Int> {
  (thumbs, parts) = (@thumbs(), @values.size - 1)
  (low, high) = (@screen.offset(@values[thumbs[0]]), @screen.offset(@values[thumbs[parts]]))
  var values = copy @values
  for cut, thumb in thumbs {
    if cut == 0 or cut == parts { continue }
    values[thumb] = @screen.world.stops.sorted_by(
      stop => (((@screen.offset(stop) - low) * parts - (high - low) * cut).abs(), stop)
    )[0]
  }

  values
}

fn ModelSlider.list_layouts(edit self) {
  @layouts = World { ..@screen.world, thumbs: @values.size }.layouts()
}

fn ModelSlider.refit_focus(edit self) { @focus = @span(@focus[0], @focus[@focus.size - 1]) }

// The sort is stable, so on one stop a higher index counts as higher.
fn ModelSlider.thumbs(self) -> List<Size> {
  List.filled_by(@values.size, i => Size(i)).sorted_by(i => @values[i])
}

fn ModelSlider.span(self, one: Size, other: Size) -> List<Size> {
  thumbs = @thumbs()
  ends = [one, other].filter_map(end => thumbs.find(end)).sorted()
  thumbs[ends[0]..=ends[1]]
}

fn ModelSlider.press(edit self, spot: Int) {
  gesture = @grip(spot)
  free = gesture.stack.filter(i => @moves([i]).any((shift, _) => shift != 0))
  choices = if free.is_empty() { copy gesture.stack } else { free }
  if choices.last() is some(top) and not (@focus.size == 1 and choices.has(@focus[0])) {
    @focus = [top]
  }

  @gesture = gesture
  @drag(spot)
}

fn ModelSlider.adding_press(edit self, spot: Int) -> Size? {
  screen = copy @screen
  extent = screen.extent()
  if @values.any(value => (screen.place(value) - spot * extent).abs() <= screen.radius * extent) {
    @press(spot)
    return none
  }

  thumb = try @add(stop => screen.place(stop) - spot * extent)
  @start = @values
  @gesture = Gesture { part: spot, whole: screen.length, held: [thumb], has_added: true }
  thumb
}

fn ModelSlider.grip(self, spot: Int) -> Gesture {
  (thumbs, extent) = (@thumbs(), @screen.extent())
  ahead = @values.map(value => @screen.place(value) - spot * extent)
  pressed = Gesture { part: spot, whole: @screen.length }
  under = thumbs.filter(i => ahead[i].abs() <= @screen.radius * extent)
  if under.size == 1 { return Gesture { ..pressed, held: under } }
  if under.size > 1 { return Gesture { ..pressed, stack: under } }

  below = thumbs.filter(i => ahead[i] < 0).reversed()
  above = thumbs.filter(i => ahead[i] > 0)
  if @screen.drags_spans and below.size > 0 and above.size > 0 {
    held = thumbs.filter(i => @values[below[0]] <= @values[i] <= @values[above[0]])
    return Gesture { ..pressed, held }
  }

  // The sort is stable, so a press midway brings the lower thumb.
  nearest = (below + above).sorted_by(i => ahead[i].abs())[0]
  bringing = Gesture { part: @screen.offset(@values[nearest]), whole: extent, held: [nearest] }
  stack = thumbs.filter(i => (ahead[i] - ahead[nearest]).abs() <= @screen.radius * extent)
  var brought = ModelSlider { ..self, gesture: bringing }
  brought.drag(spot)
  if stack.size > 1 and brought.values == @values { Gesture { ..pressed, stack } } else { bringing }
}

fn ModelSlider.move(edit self, spot: Int) {
  if @screen.length == 0 { return }
  gesture = @gesture else return
  if spot != @screen.spot(@down) { @has_left = true }
  if @has_left { @drag(spot) } else if not gesture.held.is_empty() { @focus = gesture.held }
}

fn ModelSlider.drag(edit self, spot: Int) {
  var gesture = @gesture else return

  // This is in half pixels times `whole`.
  travel = spot * gesture.whole - gesture.part * @screen.length
  if gesture.held.is_empty() {
    if travel.abs() <= @screen.threshold * gesture.whole { return }
    sign = travel.sign()
    free = gesture.stack.filter(i => @moves([i]).any((shift, _) => shift * sign > 0))
    gesture.held = [free.max_by(i => (@committed[i] * sign, i * sign)) else return]
  }

  // The lowest held thumb goes to the nearest place, and a tie goes to the shorter move.
  lowest = gesture.held.min_by(i => @start[i]) else never
  @values = @moves(gesture.held)
    .values()
    .sorted_by(layout => {
      moved = @screen.place(layout[lowest]) - @screen.place(@start[lowest])
      ((moved * gesture.whole - travel * @screen.extent()).abs(), moved.abs())
    })[0]

  @focus = gesture.held
  @gesture = gesture
}

fn ModelSlider.moves(self, held: [Size]) -> Map<Int, List<Int>> {
  @screen.world.moves(@layouts, @start, held)
}

fn ModelSlider.after_key(self, key: Keystroke) -> List<Int> {
  (low, high) = (@screen.point(0), @screen.point(1))
  (grows_left, grows_down) = (high.x < low.x, high.y > low.y)
  (sign, steps) = match key {
    :left => (if grows_left { 1 } else { -1 }, 1)
    :right => (if grows_left { -1 } else { 1 }, 1)
    :up => (if grows_down { -1 } else { 1 }, 1)
    :down => (if grows_down { 1 } else { -1 }, 1)
    :page_up => (1, Int(@screen.page_steps))
    :page_down => (-1, Int(@screen.page_steps))
    :home => (-1, Int.max_value())
    :end => (1, Int.max_value())
  }

  moves = @moves(@focus)
  lengths = moves.keys().map(shift => shift * sign).filter(length => length > 0 and steps > 0)
  moves[sign * (lengths.filter(length => length <= steps).max() else lengths.min() else 0)]
}
