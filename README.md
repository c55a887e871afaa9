# multislider

This Stet package is the logic of a slider with several thumbs on one stepped track, as in a price filter, a threshold editor or a gradient bar. It draws nothing. You pass it pointer and key events, and it tells you each thumb's value and where to draw it.

## A first slider
Add the package with `stet add PATH/TO/THIS/FOLDER ui/multislider`. This program drags the lower of two thumbs into the upper one, and then most of the way back.

```stet
import ui/multislider { Point, Rules, Slider, Stops, Track }

fn main() {
  rules = Rules { stops: Stops.stepped(0, 100, 5), min_gap: 10, meeting: :push }
  var slider = Slider(rules, [20, 50], Track { start: 0.0, length: 400.0 })

  _ = slider.handle(:press(Point { x: 80.0 }))
  if slider.handle(:move(Point { x: 280.0 })).preview is some(values) {
    Console.print("pushed to {values}")
  }

  if slider.handle(:release(Point { x: 100.0 })).commit is some(values) {
    Console.print("save {values}, draw at {slider.positions()}")
  }
}
```

It prints:

```text
pushed to [70, 80]
save [25, 50], draw at [100, 200]
```

`handle` returns notices. `preview` has all the values whenever they change, so redraw then. `commit` has them when a change is finished, so save them then. A key gives both at once. demo/main.stet is a longer program, which draws a price filter as text.

| Event | When to send it |
|-|-|
| `:press(point)` | The pointer went down on your slider. Only the coordinate along the track counts, so send just the presses that hit it. |
| `:move(point)`, `:release(point)` | The pointer that began the drag moved or went up. |
| `:cancel` | Escape was pressed, or the pointer was lost. The committed values come back. |
| `:key(key)` | The key is `:left`, `:right`, `:up`, `:down`, `:page_up`, `:page_down`, `:home` or `:end`. |
| `:grab(point)` | The pointer went down on a handle of your own. |
| `:adding_press(point)` | The pointer went down on a slider where that may add a thumb. |

| On a slider | What it gives |
|-|-|
| `values`, `committed` | These are the values now, and at the last commit. A thumb keeps its index when it passes another. |
| `positions()`, `position_of(stop)` | These say where to draw the thumbs, or a tick. |
| `focus` | This lists the thumbs that keys move, from the lowest on the track to the highest. |
| `is_dragging()` | This says whether a drag is under way. |

## Settings
`Slider(rules, values, track, controls)` makes a thumb for each value, and `controls` may be left out. Stops or values that break a rule are never adjusted: the call fails with a `Problem` that says why. You can assign to `slider.track` and `slider.controls` at any time, as after a resize.

| Field | Default | Meaning |
|-|-|-|
| `Rules.stops` | | Use `Stops.stepped(first, last, step)`, whose steps must land on `last`, or `Stops.listed([0, 10, 25, 100])`. |
| `Rules.min_gap`, `max_gap` | 0, none | These are the least and greatest difference in value between any two neighbors. |
| `Rules.meeting` | `:block` | A thumb stops at its neighbor. With `:push` it pushes it at the least gap and pulls it at the greatest, and with `:pass` it goes by. |
| `Track.start`, `length` | start 0 | The thumbs' centers run along this, from the left or top, in the pointer's units. A negative length counts as 0. |
| `Track.orientation` | `:left_to_right` | The others are `:right_to_left`, `:bottom_to_top` and `:top_to_bottom`. y grows downward. |
| `Track.spacing` | `:by_value` | `:even` puts listed stops the same distance apart. |
| `Controls.thumb_radius` | 8 | A press no farther than this from a thumb's center is on that thumb. |
| `Controls.stack_threshold` | 0 | A drag must go farther than this to pick a thumb from a stack. Try 3 for touch. |
| `Controls.drags_spans` | false | If it's true, a press between two thumbs drags both, as a span. |
| `Controls.page_steps` | 10 | Page Up and Page Down move by this many stops. |

## The pointer and the keys
**A press** takes the thumb that it's on, or else the span around it if spans can be dragged. Otherwise it brings the nearest thumb, which is the lower one if the press is midway.

**A drag** begins to move things only once the pointer has left the place where it went down, so a click commits just what its press did. It takes what it holds to the allowed place that's nearest on the screen, and a tie goes to the shorter move. What it holds gets the focus.

**A stack** is all the thumbs under one press, and the drag's first direction picks one of them. A press that just misses a stack also takes it, if bringing the nearest thumb would change no value.

**A key** moves what has the focus, as far as it can within the key's step, or else to the next place that's allowed. Set the focus with `focus_thumb(i)`, or with `focus_span(i, j)` for two thumbs and those between them.

**A grab** drags what has the focus. It doesn't pick from a stack, where the thumb on top may be unable to move, so handles that can overlap should send `:press`.

## Setting the values
`set_values(values)` replaces, adds or removes thumbs, or else fails and changes nothing. It gives no notices.

You can pass each preview straight back, since the values that are showing, in the same order, change nothing at all. Any others end a drag with no commit, even the committed ones or a preview that comes back late. So a page whose state lags shouldn't pass values back during a drag.

## Edits
An edit returns notices as a key does. It's refused during a drag, and for a thumb that doesn't exist. A refusal is a `Problem`, and changes nothing.

**`type_value(thumb, number)`** moves a thumb as a drag would, but to the allowed place that's nearest in value to the number. The thumb gets the focus alone, even if it doesn't move.

**`add_thumb(number)`** adds a thumb on the stop that's nearest in value, of those that keep all gaps and have no thumb strictly between them and the number. A tie goes to the lower stop, and it's refused if there's none. The new thumb gets the focus alone. If thumbs pass, it takes the last index. Otherwise it goes in order, after any on its stop, and later indexes go up by one.

**`remove_thumb(thumb)`** is refused for the only thumb, or if it would leave too wide a gap. Later indexes go down by one. Any other thumbs that have the focus keep it, or else it goes to the next lower thumb, or failing that the next higher.

**`spread_thumbs()`** is for a "Distribute" button. It cuts the way from the lowest thumb to the highest into equal parts on the screen, and the others go to the cuts in their order. Each takes the nearest stop, and a tie goes to the lower. Indexes stay, and the same thumbs keep the focus. It's refused with `:too_close` or `:too_far` if it would break a gap, which can happen only on uneven stops.

## A gradient bar
**An adding press** away from any thumb adds one as `add_thumb` does, but nearest to the pointer on the screen, and holds it. The release commits it, and a cancel takes it away as `remove_thumb` does. If there's no room, nothing happens. On a thumb or a stack, it's an ordinary press.

Give such a slider a `min_gap` of 1. Otherwise the new thumb may land on another's stop, and if thumbs block, it can't be dragged down until it has been released.

When a thumb comes or goes, the notice `added` or `removed` has its index, along with the preview. Insert and delete your colors at those indexes, and they always line up with `values`, `positions()` and each commit. When you pass other values to `set_values`, set the colors too. demo/gradient.stet shows how.

## Limits
Values are whole numbers within 2^53 of zero, so count in cents or thousandths if you need fractions.

The pointer is compared with thumbs and stops without rounding, so a tie or an edge gets the same answer all along any track. Only the F64s that you pass limit that, since they can't hold a number such as 0.1. A position is the F64 that's nearest to the exact one, so positions are never out of order, and whole and half pixels within 2^52 of zero come back exactly.

These mistakes stop the program with a panic:
- A coordinate or a length isn't finite.
- `thumb_radius` or `stack_threshold` is negative.
- A gap or `page_steps` isn't from 0 to 2^56.
- An index that's given to `focus_thumb`, `focus_span` or `Stops.value_at` doesn't exist.

With ten thumbs a call takes microseconds, however many even steps there are. Two things are slow. On listed stops, a call can take time in proportion to the stops where the gaps don't fit. And dragging a stack in a direction in which it can't move takes milliseconds with a hundred thumbs, and over a second with a thousand. Pressing on or just beside one that can't move either way takes twice that. The two multiply, so with a hundred stacked thumbs and a million such stops, an event can take 15 seconds.

NOTES.md has the finer rules, such as what happens when the track changes during a drag.

## What's proved
The proofs hold for any stops, gaps and number of thumbs, whether thumbs block, push or pass. The claims are on `Slider` and in laws/.

- After any events and edits, every thumb is on a stop and every gap is respected. Thumbs change order only if they pass.
- Declaring a slider, each event, each edit, setting the focus and setting the values do what this page says, with the notices that it says, and are refused only when it says. The exceptions are in the next section.
- Which thumb leaves a stack, and which gets the focus when it's pressed, are as NOTES.md says. During a drag, keys and further presses change nothing.
- A thumb that's dragged, typed or moved by an arrow to a stop where it fits goes there, and no other moves. A thumb is pushed or pulled only if it has to be, and no farther.
- Dragging back to where a drag began, or to a point where it already held its thumbs, puts every thumb back as it was there. Dragging part of the way back leaves each between its old value and where the drag had taken it. This supposes that the track hasn't changed.
- A click on a thumb, a stack or a handle changes no value, whatever happens to the track meanwhile. Straight after a click that takes a stack in which some thumb can move, Left or Right moves a thumb.
- A spread never moves the lowest or the highest thumb, or takes one beyond another, and a second spread changes nothing.
- Every call ends, and none panics, apart from the mistakes under Limits and running out of memory.

The proofs about the pointer are for a track that has a length, and on any other it's proved to move nothing. They all take the standard library and `big` on trust.

A program that imports the package can rely on the first of these points. It can also prove `claim terminates` and `claim never panics except ["deep recursion"]`, where the recursion is `big`'s, but not `must not panic`. `stet add` reports 2 loops that may not terminate, only because it doesn't run the proofs that they do.

## What's only tested
- The proofs begin once the pointer, the radius and the threshold are exact fractions of the track, and once a key is a direction. Turning pixels into those fractions is only tested, and so is which way each key points.
- Positions for drawing, and the time that a call takes, are only tested.
- Which thumbs have the focus after `set_values`, or after a cancel that removes no thumb, is only tested. It's proved that they exist and are in order.
- Which `Problem` a refusal names is only tested, and so is that a spread on even steps never breaks a gap.

The tests compare small sliders with a model that lists every layout, through any mix of calls. They also try boundaries on tracks of up to 2^50 pixels, with values of any size.
