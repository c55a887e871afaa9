// Finds where the thumbs that someone holds can go, and what that does to the others.
//
// The places where they fit needn't be next to each other, since uneven stops can leave holes, and
// so does a thumb that they pass. So this is a search, in which each trial that fails says how many
// stops can be skipped.

import ./direction { Direction }
import ./rules { Fault, Rules, gap_fault }
import ./settle { settle }

// A move of one thumb or of a span, from a layout that the rules allow. All the held thumbs move by
// the same number of stops, which is called their shift, and is negative if they move down.
pub data Motion { rules: read Rules, start: [Int], held: [Size] }

type Trial = fits(List<Int>) | skip(Size) | dead_end

// Returns the layout after the longest move of no more than this many stops.
pub fn Motion.at_most(self, steps: Size, direction: Direction) -> List<Int> {
  proved require @rules.allows(@start)
  claim @can_give(result)
  claim if steps == 0 { result == @start }

  if steps == 0 { return @start }
  shift = direction.signed(min(steps, @room(direction)))
  @search(shift, direction.opposite()) else panic("the thumbs fit where they started")
}

// Returns the layout after the shortest move of at least this many stops, if there is one.
pub fn Motion.at_least(self, steps: Size, direction: Direction) -> List<Int>? {
  proved require @rules.allows(@start)
  claim if result is some(layout) { @can_give(layout) }

  @search(direction.signed(steps), direction)
}

// The layout keeps the rules, and unless thumbs push, only those that are held have moved.
pub spec fn Motion.can_give(self, layout: [Int]) -> Bool {
  layout.size == @start.size
    and @rules.allows(layout)
    and (@rules.meeting is :push or @moves_only_held(@start, layout))
}

spec fn Motion.moves_only_held(self, before: [Int], after: [Int]) -> Bool {
  after.size == before.size and every i in 0..after.size { after[i] == before[i] or @held.has(i) }
}

// How many stops the held thumbs could move if they were alone on the track.
fn Motion.room(self, direction: Direction) -> Int {
  end = if direction is :up { @rules.stops.last } else { @rules.stops.first }
  @held.map(thumb => @rules.stops.steps_between(@start[thumb], end)).min()
    else panic("some thumb is held")
}

// Returns the layout for the first shift that fits, trying `from` and then those beyond it.
fn Motion.search(self, from: Int, direction: Direction) -> List<Int>? {
  proved require @rules.allows(@start)
  claim if result is some(layout) { @can_give(layout) }

  back = if direction is :up { @rules.stops.first } else { @rules.stops.last }
  var shift = from, rearmost = List.filled(@start.size, Int(back))
  loop {
    placed = try @shifted(shift)
    trial = match @rules.meeting {
      :block => @try_blocking(placed, direction)
      :push => @try_pushing(placed, edit rearmost, direction, if shift < 0 { :down } else { :up })
      :pass => @try_passing(placed, direction)
    }

    match trial {
      :fits(layout) => return layout
      :skip(steps) => shift += direction.signed(steps)
      :dead_end => return none
    }
  }
}

// Moves the held thumbs with no regard for gaps. Returns none if one would leave the track.
fn Motion.shifted(self, shift: Int) -> List<Int>? {
  proved require @rules.are_stops(@start)
  claim if result is some(layout) {
    @rules.are_stops(layout) and @moves_only_held(@start, layout)
  }

  var placed = copy @start
  for thumb in @held {
    index = @rules.stops.index_of(@start[thumb]) + shift
    if index < 0 or index >= @rules.stops.count() { return none }
    placed[thumb] = @rules.stops.value_at(index)
  }

  placed
}

fn Motion.try_blocking(self, placed: [Int], search: Direction) -> Trial {
  proved require @rules.are_stops(placed)
  claim if result is :fits(layout) { layout == placed and @rules.keeps_gaps(layout) }

  settled = settle(@rules, placed, search) else return :dead_end
  if settled == placed { return :fits(settled) }

  // If the held thumbs weren't the ones that had to give way, going farther would only be worse.
  steps = @farthest_held_move(placed, settled)
  if steps > 0 { :skip(steps) } else { :dead_end }
}

// In any layout that the search can still find, no thumb is behind its place in `rearmost`. That's
// kept from one trial to the next, or each of them might walk a long list of stops again.
fn Motion.try_pushing(
  self,
  placed: [Int],
  edit rearmost: List<Int>,
  search: Direction,
  push: Direction,
) -> Trial {
  proved require @rules.are_stops(placed) and @rules.are_stops(rearmost)
  claim @rules.are_stops(rearmost)
  claim if result is :fits(layout) {
    layout.size == placed.size and @rules.are_stops(layout) and @rules.keeps_gaps(layout)
  }

  // With the other thumbs as far back as they can be, settling is free to put them anywhere. So it
  // moves the held thumbs only if no layout at all has them here.
  for thumb in @held { rearmost[thumb] = placed[thumb] }
  settled = settle(@rules, rearmost, search) else return :dead_end
  rearmost = settled
  steps = @farthest_held_move(placed, rearmost)
  if steps > 0 { return :skip(steps) }
  :fits(settle(@rules, placed, push) else panic("the other thumbs were just found to have room"))
}

// The most stops that any held thumb moved.
fn Motion.farthest_held_move(self, before: [Int], after: [Int]) -> Size {
  @held.map(thumb => @rules.stops.steps_between(before[thumb], after[thumb])).max()
    else panic("some thumb is held")
}

fn Motion.try_passing(self, placed: [Int], search: Direction) -> Trial {
  claim if result is :fits(layout) { layout == placed and @rules.keeps_gaps(layout.sorted()) }

  row = placed.sorted()
  for i in 1..row.size {
    fault = gap_fault(@rules, row[i] - row[i - 1]) else continue
    (behind, ahead) = if search is :up { (row[i - 1], row[i]) } else { (row[i], row[i - 1]) }
    return @skip_bad_gap(placed, BadGap { behind, ahead, fault }, search)
  }

  :fits(placed)
}

// A gap that isn't allowed, with the values at its ends in the order that the search meets them.
type BadGap { behind: Int, ahead: Int, fault: Fault }

// Says how much farther the held thumbs have to pass, at least, before this gap can be gone.
fn Motion.skip_bad_gap(self, placed: [Int], gap: BadGap, search: Direction) -> Trial {
  BadGap { behind, ahead, fault } = gap
  moving = @held.map(thumb => placed[thumb])
  behind_stays = placed.count(value => value == behind) > moving.count(value => value == behind)
  ahead_stays = placed.count(value => value == ahead) > moving.count(value => value == ahead)

  // The held thumb that's at `from` has to reach `to`.
  (from, to) = match fault {
    :narrow(least) if ahead_stays => (behind, ahead + search.signed(least))
    :narrow(least) if behind_stays => (ahead, behind + search.signed(least))
    :wide(_) if behind_stays => {
      // Only a held thumb that hasn't yet entered this gap can fill it.
      coming = moving.filter(value => search.signed(behind - value) >= 0)
      nearest = coming.max_by(value => search.signed(value)) else return :dead_end
      (nearest, behind + search.signed(1))
    }
    :wide(most) if ahead_stays => (behind, ahead - search.signed(most))
    // Both ends are held, so an uneven step spoiled the gap, and the next one may mend it.
    else => (behind, behind + search.signed(1))
  }

  stop = @rules.stops.at_or_beyond(to, search) else return :dead_end
  :skip(@rules.stops.steps_between(from, stop))
}
