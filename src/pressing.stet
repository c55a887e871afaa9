// Which thumbs a press takes hold of.

import ./drag { Hold, follow, follows, has_one_answer }
import ./fraction { Fraction, Ratio }
import ./motion { Motion }
import ./ordering { in_track_order, is_in_track_order, thumbs_within }
import ./rules { Rules }
import ./track { Scale, Track }

// What the pointer takes hold of, and the fraction of the track that its drag is measured from.
pub data Grip { origin: Fraction, hold: Hold }

// Returns the thumbs within `radius` of a place, in their order on the track. Both numbers are
// fractions of the track.
pub fn thumbs_near(values: [Int], scale: Scale, place: Fraction, radius: Fraction) -> List<Size> {
  proved require scale.has_stops(values)
  claim result.is_empty() != is_on_thumb(values, scale, place.ratio(), radius.ratio())
  claim is_in_track_order(values, result)
  claim every thumb in 0..values.size {
    result.has(thumb) == is_under(values[thumb], scale, place.ratio(), radius.ratio())
  }

  low = scale.at_or_beyond(place.minus(radius), :up) else return []
  high = scale.at_or_beyond(place.plus(radius), :down) else return []
  thumbs_within(values, low, high)
}

// Takes what's within `radius` of a press, if anything is. Thumbs on different stops can be a
// stack, since on a fine scale they look like one.
pub fn press_on_thumb(values: [Int], scale: Scale, pointer: Fraction, radius: Fraction) -> Grip? {
  proved require scale.has_stops(values)
  claim (result is not none) == is_on_thumb(values, scale, pointer.ratio(), radius.ratio())
  claim if result is some(grip) {
    identical(grip.origin, pointer)
      and holds_all_under(values, scale, pointer.ratio(), radius.ratio(), grip.hold)
  }

  under = thumbs_near(values, scale, pointer, radius)
  if under.is_empty() { return none }
  Grip { origin: pointer, hold: if under.size == 1 { :thumbs(under) } else { :stack(under) } }
}

pub spec fn is_on_thumb(values: [Int], scale: Scale, pointer: Ratio, radius: Ratio) -> Bool {
  any value in values { is_under(value, scale, pointer, radius) }
}

// One thumb under the press is held, and several are a stack.
pub spec fn holds_all_under(
  values: [Int],
  scale: Scale,
  pointer: Ratio,
  radius: Ratio,
  hold: Hold,
) -> Bool {
  thumbs = match hold {
    :thumbs(all) | :stack(all) => all
  }

  hold.is_valid(values)
    and (hold is :stack(_) or thumbs.size == 1)
    and every thumb in 0..values.size {
      thumbs.has(thumb) == is_under(values[thumb], scale, pointer, radius)
    }
}

pub spec fn is_under(stop: Int, scale: Scale, pointer: Ratio, radius: Ratio) -> Bool {
  scale.excess(stop, pointer.minus(radius)) >= 0 and scale.excess(stop, pointer.plus(radius)) <= 0
}

// Takes the span that a press is in, if it has a thumb on each side. A stack at either end goes
// along whole, or the part that was left would block it.
pub fn press_on_span(values: [Int], scale: Scale, pointer: Fraction) -> Grip? {
  proved require scale.has_stops(values)
  claim (result is not none) == is_in_span(values, scale, pointer.ratio())
  claim if result is some(grip) {
    identical(grip.origin, pointer) and holds_span(values, scale, pointer.ratio(), grip.hold)
  }

  stop = try scale.at_or_beyond(pointer, :down)
  low = try values.filter(value => value <= stop).max()
  high = try values.filter(value => value > low).min()
  Grip { origin: pointer, hold: :thumbs(thumbs_within(values, low, high)) }
}

pub spec fn is_in_span(values: [Int], scale: Scale, pointer: Ratio) -> Bool {
  (any value in values { scale.excess(value, pointer) <= 0 })
    and (any value in values { scale.excess(value, pointer) > 0 })
}

// The held thumbs are those that have no other between them and the press.
pub spec fn holds_span(values: [Int], scale: Scale, pointer: Ratio, hold: Hold) -> Bool {
  :thumbs(held) = hold else return false
  hold.is_valid(values) and every thumb in 0..values.size {
    held.has(thumb) != any other in values {
      if scale.excess(other, pointer) <= 0 { values[thumb] < other } else { other < values[thumb] }
    }
  }
}

// Takes the nearest thumb by its center, so that following the pointer brings it there. If that
// would change no value and the thumb is stacked, it takes the stack instead, since the thumb may
// be unable to go the way that's meant.
pub fn press_on_track(
  rules: Rules,
  values: [Int],
  track: Track,
  pointer: Fraction,
  radius: Fraction,
) -> Grip {
  proved require rules.accepts(values)
  claim result.hold.is_valid(values)
  claim if result.hold is :stack(_) { identical(result.origin, pointer) }
  claim obeys_track_press(
    rules,
    values,
    track,
    pointer.ratio(),
    radius.ratio(),
    result.origin.ratio(),
    result.hold,
  )

  scale = Scale { track, stops: rules.stops }
  thumb = nearest_thumb(values, scale, pointer)
  center = scale.fraction(values[thumb])
  if stack_around(values, scale, thumb, radius) is some(stack) {
    motion = Motion { rules, start: values, held: [thumb] }
    brought = follow(motion, track, center, pointer)
    if brought == values { return Grip { origin: pointer, hold: :stack(stack) } }
    spec length = pointer.ratio().minus(center.ratio())
    proof if follows(motion, track, length, values) {
      has_one_answer(motion, track, length, brought, values)
    }
  }

  Grip { origin: center, hold: :thumbs([thumb]) }
}

// Returns a thumb and the others within `radius` of its center, if there are any others.
fn stack_around(values: [Int], scale: Scale, thumb: Size, radius: Fraction) -> List<Size>? {
  proved require scale.has_stops(values) and thumb < values.size
  claim (result is not none) == is_stacked(values, scale, radius.ratio(), thumb)
  claim if result is some(stack) {
    holds_all_under(values, scale, scale.place(values[thumb]), radius.ratio(), :stack(stack))
  }

  center = scale.fraction(values[thumb])
  stack = thumbs_near(values, scale, center, radius)
  if stack.size < 2 { return none }
  prove stack[0] != stack[1]
    and is_under(values[stack[0]], scale, center.ratio(), radius.ratio())
    and is_under(values[stack[1]], scale, center.ratio(), radius.ratio())
  stack
}

// Returns the thumb that's nearest to a press, which is the lower one if the press is midway.
fn nearest_thumb(values: [Int], scale: Scale, pointer: Fraction) -> Size {
  proved require values.size > 0 and scale.has_stops(values)
  claim result < values.size and is_nearest(values, scale, pointer.ratio(), result)

  order = in_track_order(values)
  stop = scale.at_or_beyond(pointer, :down)
  below = if stop is some(highest) {
    order.partition_point(thumb => values[thumb] <= highest)
  } else {
    0
  }

  prove every i in 0..order.size {
    (i < below) == (scale.excess(values[order[i]], pointer.ratio()) <= 0)
  }

  // Beyond the outermost thumb, both of these are that thumb.
  (lower, upper) = (order[max(below - 1, 0)], order[min(below, order.size - 1)])
  is_past_midway = scale.side_of_midway(pointer, values[lower], values[upper]) > 0
  if is_past_midway { upper } else { lower }
}

// No thumb is nearer to the press, or as near and lower in value. Of those on one stop, it's the
// one on the press's side.
pub spec fn is_nearest(values: [Int], scale: Scale, pointer: Ratio, thumb: Int) -> Bool {
  opaque
  0 <= thumb < values.size and every other in 0..values.size {
    (ours, theirs) = (scale.excess(values[thumb], pointer), scale.excess(values[other], pointer))
    if values[other] == values[thumb] {
      if ours <= 0 { other <= thumb } else { other >= thumb }
    } else {
      ours.abs() < theirs.abs() or (ours.abs() == theirs.abs() and values[thumb] < values[other])
    }
  }
}

// Another thumb is within the radius of this one's center.
pub spec fn is_stacked(values: [Int], scale: Scale, radius: Ratio, thumb: Int) -> Bool {
  0 <= thumb < values.size and any other in 0..values.size {
    other != thumb and is_under(values[other], scale, scale.place(values[thumb]), radius)
  }
}

// A press brings the nearest thumb. But if that would change no value and the thumb is stacked, it
// holds all that a press on the thumb's center would, and is measured from the pointer.
pub spec fn obeys_track_press(
  rules: Rules,
  values: [Int],
  track: Track,
  pointer: Ratio,
  radius: Ratio,
  origin: Ratio,
  hold: Hold,
) -> Bool {
  opaque
  scale = Scale { track, stops: rules.stops }
  any thumb in 0..values.size {
    center = scale.place(values[thumb])
    motion = Motion { rules, start: values, held: [Size(thumb)] }
    takes_stack = is_stacked(values, scale, radius, thumb)
      and follows(motion, track, pointer.minus(center), values)
    is_nearest(values, scale, pointer, thumb)
      and if takes_stack {
        origin == pointer
          and hold is :stack(_)
          and holds_all_under(values, scale, center, radius, hold)
      } else {
        origin == center and hold == :thumbs([Size(thumb)])
      }
  }
}

// If a press leaves the values as they were and the nearest thumb is stacked, it holds the stack.
pub proof fn miss_takes_stack(
  rules: Rules,
  values: [Int],
  track: Track,
  pointer: Ratio,
  radius: Ratio,
  origin: Ratio,
  hold: Hold,
  thumb: Size,
) {
  spec scale = Scale { track, stops: rules.stops }

  require obeys_track_press(rules, values, track, pointer, radius, origin, hold)
  require is_nearest(values, scale, pointer, thumb), is_stacked(values, scale, radius, thumb)
  require if hold is :thumbs(held) {
    follows(Motion { rules, start: values, held }, track, pointer.minus(origin), values)
  }

  claim hold is :stack(_)
    and holds_all_under(values, scale, scale.place(values[thumb]), radius, hold)
}
