# multislider

The logic of a slider with several thumbs on one stepped track, for price filters, threshold editors and gradient bars. It's a Stet package that draws nothing: you pass it pointer and key events and edits, and it gives you each thumb's value and position.

Add it with `stet add PATH/TO/THIS/FOLDER ui/multislider`.

```stet
import ui/multislider { Point, Rules, Slider, Stops, Track }

fn main() {
  rules = Rules { stops: Stops.stepped(0, 100, 5), min_gap: 10, meeting: :push }
  var slider = Slider(rules, [20, 50], Track { start: 0.0, length: 400.0 })

  _ = slider.handle(:press(Point { x: 80.0 }))
  if slider.handle(:move(Point { x: 280.0 })).preview is some(values) {
    Console.print("pushed to {values}")  // [70, 80]
  }

  if slider.handle(:release(Point { x: 100.0 })).commit is some(values) {
    Console.print("save {values}, draw at {slider.positions()}")  // [25, 50] and [100, 200]
  }
}
```

demo/main.stet is a longer program, which draws a price filter as text.

## Declaring a slider
`Slider(rules, values, track, controls)` makes a thumb for each value, or fails with a `Problem` that says which rule they break. `controls` may be left out. Values are whole numbers within 2^53 of zero, so count in cents or thousandths if you need fractions.

| Field | Default | Meaning |
|-|-|-|
| `Rules.stops` | | `Stops.stepped(first, last, step)`, whose steps must land on `last`, or `Stops.listed([0, 10, 25, 100])` |
| `Rules.min_gap`, `max_gap` | 0, none | The least and greatest difference in value between neighbors |
| `Rules.meeting` | `:block` | `:block` stops at a neighbor. `:push` pushes it at the least gap and pulls it at the greatest. `:pass` goes by it |
| `Track.start`, `length` | start 0 | Where the thumbs' centers run, from the left or top, in the pointer's units. A negative length counts as no length, just as 0 does |
| `Track.orientation` | `:left_to_right` | Or `:right_to_left`, `:bottom_to_top`, `:top_to_bottom`. y grows downward |
| `Track.spacing` | `:by_value` | `:even` puts listed stops the same distance apart |
| `Controls.thumb_radius` | 8 | How near a thumb's center a press has to be |
| `Controls.stack_threshold` | 0 | How far a drag goes before it picks a thumb from a stack. Try 3 for touch |
| `Controls.drags_spans` | false | Whether a press between two thumbs drags both |
| `Controls.page_steps` | 10 | How many stops Page Up and Page Down move |

## Events
`slider.handle(event)` returns optional notices. `preview` has all the values whenever they change, and `commit` has them when a change is finished. A key gives both at once. When a thumb comes or goes, `added` or `removed` has its index, with the preview and only then.

| Event | What it does |
|-|-|
| `:press(point)` | Takes the thumb, stack or span there, or else brings the nearest thumb. If bringing it would change no value, and other thumbs are within the radius of its center, it's a press on the stack of them all, and the drag is measured from where the pointer went down. Only the coordinate along the track counts, so send just the presses that hit your slider |
| `:adding_press(point)` | Send it in place of a press. Away from any thumb, it adds one as `add_thumb` does, but nearest to the pointer on the screen, and holds it. If there's no room, nothing changes and no drag begins. The release commits the new thumb, and a cancel takes it away and moves the focus as `remove_thumb` does. On a thumb or a stack, during a drag or on a track with no length, it's an ordinary press |
| `:grab(point)` | Starts dragging whatever has the focus, for a handle of your own. Handles that can overlap should send `:press` instead, since a grab doesn't pick from a stack, and the thumb on top may be unable to move |
| `:move(point)`, `:release(point)` | Continues or finishes the drag. Send only the pointer that started it |
| `:cancel` | Abandons the drag. Send it for Escape, or if the pointer is lost |
| `:key(key)` | Moves what has the focus, by `:left`, `:right`, `:up`, `:down`, `:page_up`, `:page_down`, `:home` or `:end` |

| On a slider | What it is |
|-|-|
| `values`, `committed` | The values now, and at the last commit, which lacks a thumb that a drag is still adding. A thumb keeps its index when it passes another |
| `positions()`, `position_of(stop)` | Where to draw the thumbs, or a tick |
| `focus`, `focus_thumb(i)`, `focus_span(i, j)` | The thumbs that keys move, from the lowest on the track to the highest. A drag gives the focus to what it holds, and a press on a stack to one of its thumbs that can move |
| `is_dragging()` | Whether a drag is under way |
| `set_values(values)` | Replaces, adds or removes thumbs, or fails and changes nothing. It gives no notices. The values that are showing, in the same order, change nothing at all, so you can pass each preview back. Any others end a drag with no commit, even the committed ones or a preview that's passed back late. So a page whose state lags shouldn't pass values back during a drag |
| `track`, `controls` | Assign to these at any time, as after a resize |

An adding press may put its thumb on another's stop. It holds the new thumb at once, and doesn't pick from the stack, so a blocking thumb then can't be dragged down until it's released. A `min_gap` of 1 avoids this.

After a press or a grab, a move or a release changes no value and picks nothing from a stack until the pointer has left the place where it went down, whatever happens to the track. Only the coordinate along the track counts, as the track now runs, and it's compared exactly. A thumb that the press brought stays there, and the release commits it. Once the pointer has left, it drags on the track as that now is, even if it comes back.

A pointer that's exactly on a boundary gets the same answer all along the track, whichever way that runs. A press no farther than the radius from a thumb's center is on that thumb, a drag picks from a stack only once it's farther than the threshold, a press midway brings the lower thumb, an adding press midway takes the lower stop, and a tie in a drag goes to the shorter move. These are decided without rounding, for any size of track or of values. The only limit is in the F64s that you pass, which hold every half pixel within 2^52 of zero and every whole one within 2^53, but not a number such as 0.1. A position that you get back for drawing is the F64 that's nearest to the exact one. So a whole or a half pixel within 2^52 of zero comes back exactly, and positions are never out of order.

## Edits
Each edit returns notices as an event does. One that changes the values gives a preview and a commit at once. Edits are refused during a drag, and for a thumb that doesn't exist. A refusal is a `Problem` that says why, and changes nothing.

| Edit | What it does |
|-|-|
| `type_value(thumb, number)` | Takes the thumb to the allowed place that's nearest to any whole number, in value, whatever the spacing. A tie goes to the shorter move. It blocks, pushes, pulls or passes as in a drag, and gets the focus alone, even if it doesn't move |
| `add_thumb(number)` | Adds a thumb on the nearest stop, in value, that keeps all gaps and has no thumb strictly between it and the number, or is refused if there's none. A tie goes to the lower stop. No other thumb moves. If thumbs pass, it takes the last index. Otherwise it takes its place in order, after any on its stop, and later indexes go up by one. It gets the focus alone |
| `remove_thumb(thumb)` | Removes the thumb, or is refused if it's the only one or that would leave too wide a gap. The others keep their values, and later indexes go down by one. Any others that have the focus keep it. If none does, the next lower thumb on the track gets it, or else the next higher |
| `spread_thumbs()` | For a "Distribute" button. The lowest and the highest thumb stay, the way between them is cut into equal parts on the screen, and the others go to the cuts in their order along the track. On one stop, a higher index counts as higher. Each takes the stop that's nearest on the screen, decided exactly, and a tie goes to the lower stop. So of the track only `spacing` counts, and it needs no length. It's the same whether thumbs block, push or pass. Each keeps its index, and the same thumbs keep the focus. It's refused with `:too_close` or `:too_far` if it would break a gap, which can happen only on uneven stops |

## A gradient bar
Keep the colors in a list, by their thumbs' indexes, and insert and delete them as the notices say. The list then always lines up with `values` and `positions()`, and with each commit. `set_values` gives no notices, so when you pass it other values, set the colors too.

```stet
import ui/multislider { Notices, Point, Rules, Slider, Stops, Track }

type Gradient { slider: Slider, colors: List<Text> }

// Pass this the notices of every event and edit. A new thumb gets the brush's color.
fn Gradient.update(edit self, notices: Notices, brush: Str) {
  if notices.added is some(thumb) { @colors.insert(thumb, brush) }
  if notices.removed is some(thumb) { @colors.remove(thumb) }
  if notices.commit is some(values) { Console.print("save {@colors.join(" ")} at {values}") }
}

fn main() {
  slider = Slider(Rules { stops: Stops.stepped(0, 100) }, [0, 100], Track { length: 400.0 })
  var bar = Gradient { slider, colors: ["red", "blue"] }

  // A click on the bar saves red green blue at [0, 25, 100].
  bar.update(bar.slider.handle(:adding_press(Point { x: 100.0 })), "green")
  bar.update(bar.slider.handle(:release(Point { x: 100.0 })), "green")

  // Escape takes a new thumb back, and its color goes with it.
  bar.update(bar.slider.handle(:adding_press(Point { x: 40.0 })), "pink")
  bar.update(bar.slider.handle(:cancel), "pink")

  // Deleting the first thumb saves green blue at [25, 100].
  bar.update(bar.slider.remove_thumb(0), "pink")
}
```

## Speed
With ten thumbs an event, an edit or `positions()` takes microseconds, however many even steps there are. On listed stops, it can take time in proportion to the stops where the gaps don't fit. Dragging a stack in a direction in which it can't move takes milliseconds with a hundred thumbs, and can take over a second with a thousand. A press on a stack that can't move either way takes about twice that, even one that just misses it. The slow cases of large stacks and of listed stops multiply: with a hundred stacked thumbs and a million listed stops where the gaps rarely fit, an event can take 15 seconds.

## What's proved
These hold for any stops, gaps and number of thumbs, whether thumbs block, push or pass. Those about the pointer are for a track that has a length. On a track with none, the pointer is proved to move nothing. The claims are on `Slider`, and in laws/.

- **The rules.** After any events and edits, every thumb is on a declared stop and every gap is respected. Thumbs change order only if they pass.
- **Declaring.** Stops, a new slider and new values are refused exactly when they break a rule, and are never adjusted.
- **Passing back** the values that are showing succeeds, and leaves the whole slider as it was, with any drag.
- **A press** takes the thumb or the stack within the radius, or else the span around it if spans can be dragged, or else the nearest thumb, which of several on one stop is the one on the press's side. If bringing that thumb would change no value, and others are within the radius of its center, the press takes their stack instead, and the drag is measured from the pointer. A grab takes what has the focus.
- **An adding press** on a thumb or a stack is an ordinary press. Elsewhere it adds a thumb and holds it, or changes nothing if there's no room. It chooses the stop as `add_thumb` does, but by distance on the screen. Wherever that thumb is then dragged, a cancel removes it, puts the others back, and moves the focus as `remove_thumb` does.
- **A click** on a thumb, a stack or a handle of your own changes no value and gives no notice, whatever happens to the track before the release. Any other click commits just what its press did.
- **A press on a stack** gives the focus to the highest of its thumbs that can move, unless one that can move has it alone. If any thumb under a click can move, Left or Right then moves a thumb, so long as you don't change the focus or the values meanwhile. The same goes for a stack that a click takes from just beside it.
- **A drag.** No move or release changes a value, or picks from a stack, until the pointer has left the place where it went down. The drag then takes what it holds to the allowed place that's nearest on the screen to where it's dragged, and a tie goes to the shorter move. So a thumb that's dragged to a stop where it fits goes there, and no other moves. A span is measured by its lowest thumb, whether it was pressed or grabbed.
- **A stack** stays still until the drag is longer than the threshold, in a direction in which one of its thumbs can move. Of those that can, the one that's farthest in that direction is then held for the rest of the drag.
- **A key** moves what has the focus as far as it can go within the key's step, or else to the next place that's allowed. During a drag, keys and further presses change nothing.
- **Typing** takes the thumb to the allowed place that's nearest in value, and a tie goes to the shorter move. So a thumb that's typed to a stop where it fits goes there, and no other moves. It gets the focus alone.
- **Adding** uses the nearest stop that keeps the gaps and has no thumb between it and the number, and a tie goes to the lower. The new thumb gets the index that's described under Edits, and the focus alone. No other thumb moves.
- **Removing** moves no other thumb. The others keep the focus, or else it goes to the next lower thumb, or the next higher.
- **Spreading** takes each thumb to the stop that's nearest on the screen to its cut, and a tie goes to the lower. The lowest and the highest thumb never move, and the same thumbs keep the focus. No thumb goes beyond another, but two may land on one stop. They then go by their indexes, so passing thumbs can swap their order. Another spread straight afterwards succeeds, changes nothing and gives no notice.
- **Refusals.** An edit is refused in just the cases that are listed under Edits, and then changes nothing.
- **The focus.** `focus_thumb` and `focus_span` give it to just the thumbs that you asked for, and change nothing else. After any events and edits, `focus` lists its thumbs from the lowest to the highest.
- **Pushing.** A thumb is pushed or pulled only if it has to be, and no farther. Unless thumbs push, a drag, a key or typing moves only the thumbs that it's meant for.
- **A retreat.** Coming back to where a drag began puts every thumb back where the press or the grab left it. Coming back to a later point puts them where they were at that point, unless the drag had yet to pick from a stack there. Coming part of the way back leaves each thumb between its old value and where the drag had taken it. The pointer may come back by a move or by its release. All this supposes that the track hasn't changed since the pointer went down.
- **Notices.** An event or an edit gives a preview exactly when the values change, and a commit exactly when the committed values do. Nothing is committed during a drag, and canceling restores the committed values.
- **Colors.** An index comes exactly when a thumb is added or removed, and it's that thumb's. So through any events and edits, a list in which you insert and delete as the notices say lines up with the thumbs. `set_values` is neither an event nor an edit, and gives no notices.
- **Every call ends, and without a panic,** apart from the checks at run time below and running out of memory. That doesn't say how soon it ends.

**Where the proofs stop.** They begin once the pointer, the radius and the threshold are exact fractions of the track, and once a key is a direction. They take the standard library and `big` on trust.

**Only tested:**
- Turning a point or a length in pixels into a fraction of the track, and which way each key points. So the answers on a boundary are proved for the fractions, and tested for the pixels.
- Positions for drawing, including that whole and half pixels are exact, and the time that an event takes.
- Which thumbs have the focus after `set_values`, or a cancel that removes no thumb. It's proved only that they exist, and are in order.
- Which `Problem` a refusal names.
- That a spread never breaks a gap on even steps, and so is refused there only during a drag.

Small sliders are compared with a model that lists every layout, through any mix of drags, grabs, adding presses, edits, keys, cancels, resizes, new values and changes of focus. Boundaries are also tried on tracks of up to 2^50 pixels, with values of any size.

**Checked at run time,** with a panic: that coordinates and lengths are finite, that `thumb_radius` and `stack_threshold` aren't negative, that gaps and `page_steps` are from 0 to 2^56, and that an index given to `focus_thumb`, `focus_span` or `Stops.value_at` exists.

**In a program that imports the package,** `stet add` reports 2 loops that may not terminate, because it doesn't run the proofs that they do. Your own functions can rely on the first rule above, and can prove `claim terminates` and `claim never panics except ["deep recursion"]`, where the recursion is `big`'s. `must not panic` isn't accepted there. slow/importer.sh checks this, so run it after you change a claim or a proof.
