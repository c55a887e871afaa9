// Laws about thumbs that come and go: the notices say enough to keep each color with its thumb.

part of proved

// Wherever a new thumb is dragged, a cancel removes the index that the press added, puts the others
// back, and commits nothing.
pub fn cancel_takes_back_addition(edit slider: Slider, point: Point, detour: [Event]) -> Bool {
  require not slider.is_dragging(), not detour.any(ends_drag)
  claim result and slider.values == old slider.values

  spec before = slider
  pressed = adding_press_at(edit slider, point)

  // Without this step, the proof takes over a minute.
  prove slider.committed == before.values and pressed.commit is none
  if slider.is_dragging() { wander(edit slider, detour) }
  canceled = cancel_drag(edit slider)
  canceled.removed == pressed.added and pressed.commit is none and canceled.commit is none
}

pub type Change = event(Event) | type_value(Int, Int) | add(Int) | remove(Int) | spread

// Colors that are inserted and deleted as the notices say stay with their thumbs. So that a mix-up
// would show, each color here is the value at which its thumb was added or last committed.
pub fn colors_stay_with_thumbs(edit slider: Slider, changes: [Change]) -> Bool {
  require not slider.is_dragging()
  claim result

  var colors = copy slider.values
  for change in changes {
    invariant colors == slider.start()

    notices = make_change(edit slider, change)
    if notices.added is some(thumb) {
      if thumb > colors.size or thumb >= slider.values.size { return false }
      colors.insert(thumb, slider.values[thumb])
    } else if notices.removed is some(thumb) {
      if thumb >= colors.size { return false }
      colors.remove(thumb)
    } else if notices.commit is some(values) {
      if values.size != colors.size { return false }
      colors = copy values
    }
  }

  colors.size == slider.values.size and (slider.is_dragging() or colors == slider.values)
}

// An edit that's refused gives no notices.
fn make_change(edit slider: Slider, change: Change) -> Notices {
  claim accounts_for_thumbs(old slider, result, slider)

  match change {
    :event(event) => send_event(edit slider, event)
    :type_value(thumb, number) => type_for(edit slider, thumb, number) catch _ { Notices {} }
    :add(number) => add_near_number(edit slider, number) catch _ { Notices {} }
    :remove(thumb) => remove_at(edit slider, thumb) catch _ { Notices {} }
    :spread => spread_evenly(edit slider) catch _ { Notices {} }
  }
}

// This is a function of its own so that the proof of `make_change` needn't look inside `handle`.
fn send_event(edit slider: Slider, event: Event) -> Notices {
  claim accounts_for_thumbs(old slider, result, slider)

  slider.handle(event)
}

spec fn accounts_for_thumbs(before: Slider, notices: Notices, after: Slider) -> Bool {
  (earlier, later) = (before.start(), after.start())
  if notices.added is some(thumb) {
    notices.removed is none
      and after.values == later
      and thumb < later.size
      and later.without(thumb) == earlier
  } else if notices.removed is some(thumb) {
    thumb < earlier.size and later == earlier.without(thumb)
  } else if notices.commit is some(values) {
    later == values and values.size == earlier.size
  } else {
    later == earlier
  }
}
