// Which thumb leaves a stack when it's dragged, and which gets the focus when it's pressed.

import ./direction { Direction }
import ./drag { heading }
import ./fraction { Fraction }
import ./motion { Motion }
import ./ordering { is_below, is_in_track_order }
import ./rules { Rules }

// Returns the way that a drag has gone, once that's far enough to pick a thumb from a stack.
pub fn pull(origin: Fraction, pointer: Fraction, threshold: Fraction) -> Direction? {
  if pointer.minus(origin).abs().compare(threshold) > 0 { heading(origin, pointer) } else { none }
}

// Returns the thumb that leaves a stack in this direction, which is the foremost one that can. If
// none can, the choice stays open, or a twitch toward the track's end would jam the whole drag.
pub fn leaver(rules: Rules, start: [Int], stack: [Size], direction: Direction) -> Size? {
  proved require rules.allows(start) and is_in_track_order(start, stack)
  claim if result is some(thumb) {
    thumb < start.size
      and stack.has(thumb)
      and can_move(rules, start, thumb, direction)
      and is_leaver(rules, start, stack, thumb, direction)
  }

  claim if result is none {
    every thumb in stack { not can_move(rules, start, thumb, direction) }
  }

  match direction {
    :up => stack.last_where(thumb => finds_move(rules, start, thumb, direction))
    :down => stack.first_where(thumb => finds_move(rules, start, thumb, direction))
  }
}

fn finds_move(rules: Rules, start: [Int], thumb: Size, direction: Direction) -> Bool {
  proved require rules.allows(start) and thumb < start.size
  claim result == can_move(rules, start, thumb, direction)

  Motion { rules, start, held: [thumb] }.at_least(1, direction) is not none
}

// The thumb can move this way, and none that's in front of it in the stack can.
pub spec fn is_leaver(
  rules: Rules,
  start: [Int],
  stack: [Size],
  thumb: Size,
  direction: Direction,
) -> Bool {
  opaque
  stack.has(thumb) and can_move(rules, start, thumb, direction) and every other in stack {
    is_in_front = if direction is :up {
      is_below(start, thumb, other)
    } else {
      is_below(start, other, thumb)
    }

    not (is_in_front and can_move(rules, start, other, direction))
  }
}

pub spec fn can_move(rules: Rules, start: [Int], thumb: Size, direction: Direction) -> Bool {
  opaque
  motion = Motion { rules, start, held: [thumb] }
  any layout: List<Int> {
    motion.can_reach(layout) and motion.travel(layout, direction) > 0
  }
}

// Returns the thumb that a press on a stack gives the focus to. Keys and grabs move only that one,
// so it's one that can move, if any can.
pub fn focus_in_stack(rules: Rules, values: [Int], stack: [Size], focus: [Size]) -> Size {
  proved require rules.allows(values) and stack.size > 0 and is_in_track_order(values, stack)
  claim result < values.size and gets_focus(rules, values, stack, focus, result)

  focused = stack.first_where(thumb => focus == [thumb])
  if focused is some(thumb) and finds_any_move(rules, values, thumb) { return thumb }
  highest_free = stack.last_where(thumb => finds_any_move(rules, values, thumb))
  highest_free else focused else stack[stack.size - 1]
}

fn finds_any_move(rules: Rules, values: [Int], thumb: Size) -> Bool {
  proved require rules.allows(values) and thumb < values.size
  claim result == is_free(rules, values, thumb)

  finds_move(rules, values, thumb, :up) or finds_move(rules, values, thumb, :down)
}

// Of the thumbs that may have the focus after a press on their stack, this is the one that already
// had it alone, or else the highest.
pub spec fn gets_focus(
  rules: Rules,
  values: [Int],
  stack: [Size],
  focus: [Size],
  thumb: Size,
) -> Bool {
  may_have_focus(rules, values, stack, thumb) and every other in stack {
    if other != thumb and may_have_focus(rules, values, stack, other) {
      focus != [other] and (focus == [thumb] or is_below(values, other, thumb))
    }
  }
}

spec fn may_have_focus(rules: Rules, values: [Int], stack: [Size], thumb: Size) -> Bool {
  stack.has(thumb)
    and (is_free(rules, values, thumb)
      or every other in stack { not is_free(rules, values, other) })
}

pub spec fn is_free(rules: Rules, values: [Int], thumb: Size) -> Bool {
  can_move(rules, values, thumb, :up) or can_move(rules, values, thumb, :down)
}
