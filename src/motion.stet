// Finds where the thumbs that someone holds can go, and what that does to the others.
//
// The places where they fit needn't be next to each other, since uneven stops can leave holes, and
// so does a thumb that they pass. So this is a search, in which each trial that fails says how many
// stops can be skipped.

part proofs/motion, proofs/passing

import ./direction { Direction }
import ./ordering { are_thumbs }
import ./rules { Fault, Rules, gap_fault }
import ./settle { is_ahead, is_cure, settle }
import ./stops { equal_shifts_keep_gap }

// A move of one thumb or of a span, from a layout that the rules allow. All the held thumbs move by
// the same number of stops, which is called their shift, and is negative if they move down.
pub data Motion { rules: read Rules, start: [Int], held: [Size] }

type Trial = fits(List<Int>) | skip(Size) | dead_end

pub spec fn Motion.is_valid(self) -> Bool {
  @rules.allows(@start) and are_thumbs(@held, @start.size)
}

// The layout keeps the rules, and the held thumbs have all moved by the same number of stops.
// Unless thumbs push, no other has moved.
pub spec fn Motion.can_reach(self, layout: [Int]) -> Bool {
  @rules.allows(layout)
    and @is_shifted(layout, @shift_in(layout))
    and (@rules.meeting is :push or @moves_only_held(layout))
}

pub spec fn Motion.shift_in(self, layout: [Int]) -> Int {
  thumb = @held.first() else 0
  @rules.stops.number_of(layout.get(thumb) else 0)
    - @rules.stops.number_of(@start.get(thumb) else 0)
}

pub spec fn Motion.is_shifted(self, layout: [Int], shift: Int) -> Bool {
  layout.size == @start.size and every thumb in @held {
    thumb < layout.size
      and @rules.stops.number_of(layout[thumb]) == @rules.stops.number_of(@start[thumb]) + shift
  }
}

pub spec fn Motion.moves_only_held(self, layout: [Int]) -> Bool {
  layout.size == @start.size
    and every i in 0..layout.size { layout[i] == @start[i] or @held.has(i) }
}

// A thumb is pushed only if it has to be, and no farther: every layout that has the held thumbs in
// the same place moves it at least as far, and the same way.
pub spec fn Motion.pushes_least(self, layout: [Int]) -> Bool {
  every other: List<Int> {
    if @can_reach(other) and @shift_in(other) == @shift_in(layout) {
      is_between(@start, layout, other)
    }
  }
}

// Each thumb of `middle` is at one of its places in the other two layouts, or between them.
pub spec fn is_between(one: [Int], middle: [Int], other: [Int]) -> Bool {
  one.size == middle.size == other.size and every i in 0..middle.size {
    one[i] <= middle[i] <= other[i] or other[i] <= middle[i] <= one[i]
  }
}

pub spec fn Motion.can_give(self, layout: [Int]) -> Bool {
  @can_reach(layout) and @pushes_least(layout)
}

// How many stops the held thumbs have moved in this direction.
pub spec fn Motion.travel(self, layout: [Int], direction: Direction) -> Int {
  direction.lead(0, @shift_in(layout))
}

// Returns the layout after the longest move of no more than this many stops.
pub fn Motion.at_most(self, steps: Size, direction: Direction) -> List<Int> {
  proved require @is_valid()
  claim @can_give(result) and 0 <= @travel(result, direction) <= steps
  claim every other: List<Int> {
    if @can_reach(other) and @travel(other, direction) <= steps {
      @travel(other, direction) <= @travel(result, direction)
    }
  }

  if steps == 0 { return @start }
  shift = direction.signed(min(steps, @steps_to_end(direction)))
  @search(shift, direction.opposite()) else never  // They fit where they started.
}

// Returns the layout after the shortest move of at least this many stops, if there is one.
pub fn Motion.at_least(self, steps: Size, direction: Direction) -> List<Int>? {
  proved require @is_valid()
  claim if result is some(layout) { @can_give(layout) and @travel(layout, direction) >= steps }
  claim every other: List<Int> {
    if @can_reach(other) and @travel(other, direction) >= steps {
      result is some(layout) and @travel(layout, direction) <= @travel(other, direction)
    }
  }

  @search(direction.signed(steps), direction)
}

// How many stops the held thumbs could move if they were alone on the track.
fn Motion.steps_to_end(self, direction: Direction) -> Size {
  proved require @is_valid()
  claim @is_within_end(direction.lead(0, result), direction)
  claim every other: List<Int> {
    if @can_reach(other) { @travel(other, direction) <= result }
  }

  end = if direction is :up { @rules.stops.last } else { @rules.stops.first }
  @held.map(thumb => @rules.stops.steps_between(@start[thumb], end)).min() else never
}

// Returns the layout for the first shift that fits, trying `from` and then those beyond it.
fn Motion.search(self, from: Int, direction: Direction) -> List<Int>? {
  proved require @is_valid()
    and @is_within_end(from, direction.opposite())
    and from.abs() <= max_shift
  claim if result is some(layout) { @can_give(layout) and @is_in_search(layout, from, direction) }
  claim every other: List<Int> {
    if @is_in_search(other, from, direction) {
      result is some(layout) and @is_in_search(other, @shift_in(layout), direction)
    }
  }

  back = if direction is :up { @rules.stops.first } else { @rules.stops.last }
  var shift = from, rearmost = List.filled(@start.size, Int(back))
  loop {
    decreases max_shift - direction.lead(0, shift)
    invariant direction.lead(from, shift) >= 0 and shift.abs() <= max_shift
    invariant rearmost.size == @start.size and @rules.are_stops(rearmost)
    invariant @bounds_search(rearmost, shift, direction)
    invariant every other: List<Int> {
      if @is_in_search(other, from, direction) { @is_in_search(other, shift, direction) }
    }

    placed = try @shifted(shift)
    trial = match @rules.meeting {
      :block => @try_blocking(placed, direction)
      :push => @try_pushing(placed, edit rearmost, direction, if shift < 0 { :down } else { :up })
      :pass => @try_passing(placed, direction)
    }

    prove @is_right(trial, shift, direction)
    match trial {
      :fits(layout) => return layout
      :skip(steps) => shift += direction.signed(steps)
      :dead_end => return none
    }
  }
}

// Moves the held thumbs with no regard for gaps. Returns none if one would leave the track.
fn Motion.shifted(self, shift: Int) -> List<Int>? {
  proved require @is_valid() and shift.abs() <= max_shift
  claim if result is some(layout) { @is_placed(layout) and @shift_in(layout) == shift }
  claim (result is not none) == (@is_within_end(shift, :down) and @is_within_end(shift, :up))

  var placed = copy @start
  for thumb in @held {
    index = @rules.stops.index_of(@start[thumb]) + shift
    if index < 0 or index >= @rules.stops.count() { return none }
    placed[thumb] = @rules.stops.value_at(index)
  }

  placed
}

fn Motion.try_blocking(self, placed: [Int], search: Direction) -> Trial {
  proved require @is_valid() and @is_placed(placed) and @rules.meeting is :block
  claim @is_right(result, @shift_in(placed), search)

  proof @lies_ahead(placed, search)
  settled = settle(@rules, placed, search) else return :dead_end
  if settled == placed { return :fits(settled) }

  // If the held thumbs weren't the ones that had to give way, going farther would only be worse.
  steps = @farthest_held_move(placed, settled)
  if steps > 0 { :skip(steps) } else { :dead_end }
}

// In any layout that the search can still find, no thumb is behind its place in `rearmost`. That's
// kept from one trial to the next, or each of them might walk a long list of stops again.
fn Motion.try_pushing(
  self,
  placed: [Int],
  edit rearmost: List<Int>,
  search: Direction,
  push: Direction,
) -> Trial {
  proved require @is_valid() and @is_placed(placed) and @rules.meeting is :push
  proved require @travel(placed, push) >= 0
  proved require rearmost.size == @start.size and @rules.are_stops(rearmost)
  proved require @bounds_search(rearmost, @shift_in(placed), search)
  claim rearmost.size == @start.size and @rules.are_stops(rearmost)
  claim @bounds_search(rearmost, @shift_in(placed), search)
  claim @is_right(result, @shift_in(placed), search)

  // With the other thumbs as far back as they can be, settling is free to put them anywhere. So it
  // moves the held thumbs only if no layout at all has them here.
  for thumb in @held { rearmost[thumb] = placed[thumb] }
  settled = settle(@rules, rearmost, search) else return :dead_end
  rearmost = settled
  steps = @farthest_held_move(placed, rearmost)
  if steps > 0 { return :skip(steps) }
  proof @farther_is_cure(placed, rearmost, push)
  pushed = settle(@rules, placed, push) else never  // The others were just found to fit.
  proof @least_cure_pushes_least(placed, rearmost, pushed, push)
  :fits(pushed)
}

// The most stops that any held thumb moved.
fn Motion.farthest_held_move(self, before: [Int], after: [Int]) -> Size {
  proved require @is_valid() and before.size == after.size == @start.size
  proved require @rules.are_stops(before) and @rules.are_stops(after)
  claim any thumb in @held {
    result == (@rules.stops.number_of(before[thumb]) - @rules.stops.number_of(after[thumb])).abs()
  }

  claim if result == 0 {
    every thumb in @held { before[thumb] == after[thumb] }
  }

  @held.map(thumb => @rules.stops.steps_between(before[thumb], after[thumb])).max() else never
}

fn Motion.try_passing(self, placed: [Int], search: Direction) -> Trial {
  proved require @is_valid() and @is_placed(placed) and @rules.meeting is :pass
  claim @is_right(result, @shift_in(placed), search)

  row = placed.sorted()
  for i in 1..row.size {
    fault = gap_fault(@rules, row[i] - row[i - 1]) else continue
    (behind, ahead) = if search is :up { (row[i - 1], row[i]) } else { (row[i], row[i - 1]) }
    return @skip_bad_gap(placed, BadGap { behind, ahead, fault }, search)
  }

  :fits(placed)
}

// A gap that isn't allowed, with the values at its ends in the order that the search meets them.
type BadGap { behind: Int, ahead: Int, fault: Fault }

// Says how much farther the held thumbs have to pass, at least, before this gap can be gone.
fn Motion.skip_bad_gap(self, placed: [Int], gap: BadGap, search: Direction) -> Trial {
  proved require @is_valid() and @is_placed(placed) and @rules.meeting is :pass
  proved require @is_bad_gap(placed, gap, search)
  claim @is_right(result, @shift_in(placed), search)

  BadGap { behind, ahead, fault } = gap
  behind_stays = @stays_at(placed, behind)
  ahead_stays = @stays_at(placed, ahead)

  // The held thumb that's at `from` has to reach `to`.
  (from, to) = match fault {
    :narrow(least) if ahead_stays => {
      proof @must_clear(placed, behind, ahead, search)
      (behind, ahead + search.signed(least))
    }
    :narrow(least) if behind_stays => {
      proof @must_clear(placed, ahead, behind, search)
      (ahead, behind + search.signed(least))
    }
    :wide(_) if behind_stays => {
      // Only a held thumb that hasn't yet entered this gap can fill it.
      proof @must_fill(placed, gap, search)
      nearest = @nearest_behind(placed, behind, search) else return :dead_end
      proof @must_lead(placed, behind, nearest, search)
      (nearest, behind + search.signed(1))
    }
    :wide(most) if ahead_stays => {
      proof @must_close(placed, gap, search)
      (behind, ahead - search.signed(most))
    }
    // Both ends are held, and equal steps never narrow the gap, so it has to get around a still
    // thumb. A span has such a gap if a thumb was removed from it.
    :wide(_) if @rules.stops.is_stepped() => {
      proof @must_straddle(placed, gap, search)
      still = @nearest_still_ahead(placed, ahead, search) else return :dead_end
      proof @must_pass(placed, ahead, still, search)
      (ahead, still + search.signed(1))
    }
    // Both ends are held, so an uneven step spoiled the gap, and the next one may mend it.
    else => {
      proof @must_move(placed, gap, search)
      (behind, behind + search.signed(1))
    }
  }

  prove @must_reach(placed, from, to, search)
  stop = @rules.stops.at_or_beyond(to, search) else return :dead_end
  :skip(@rules.stops.steps_between(from, stop))
}

// Of the held thumbs that haven't gone beyond a value, returns where the foremost one is.
fn Motion.nearest_behind(self, placed: [Int], limit: Int, search: Direction) -> Int? {
  proved require are_thumbs(@held, placed.size)
  claim if result is some(nearest) { placed.has(nearest) and search.lead(nearest, limit) >= 0 }
  claim every thumb in @held {
    if search.lead(placed[thumb], limit) >= 0 {
      result is some(nearest) and search.lead(placed[thumb], nearest) >= 0
    }
  }

  moving = @held.map(thumb => placed[thumb])
  match search {
    :up => moving.filter(value => value <= limit).max()
    :down => moving.filter(value => value >= limit).min()
  }
}

// Of the thumbs that aren't held and are beyond a value, returns where the nearest one is.
fn Motion.nearest_still_ahead(self, placed: [Int], limit: Int, search: Direction) -> Int? {
  proved require are_thumbs(@held, placed.size)
  claim if result is some(nearest) { search.lead(limit, nearest) > 0 }
  claim every thumb in 0..placed.size {
    if not @held.has(thumb) and search.lead(limit, placed[thumb]) > 0 {
      result is some(nearest) and search.lead(nearest, placed[thumb]) >= 0
    }
  }

  thumbs = List.filled_by(placed.size, thumb => Size(thumb))
  still = thumbs.filter(thumb => not @held.has(thumb)).map(thumb => placed[thumb])
  match search {
    :up => still.filter(value => value > limit).min()
    :down => still.filter(value => value < limit).max()
  }
}

// Whether a thumb that isn't held has this value.
fn Motion.stays_at(self, placed: [Int], value: Int) -> Bool {
  proved require are_thumbs(@held, placed.size)
  claim result == @has_still_thumb(placed, value)

  proof count_held(placed, @held, value)
  placed.count(other => other == value) > @held.count(thumb => placed[thumb] == value)
}
