// Laws about what each edit does, and when it's refused.

part of proved

// A typed thumb goes to the allowed place that's nearest to the number, and gets the focus.
pub fn type_for(edit slider: Slider, thumb: Int, number: Int) -> Notices {
  claim succeeds == is_editable(old slider, thumb)
  claim if fails { identical(slider, old slider) }
  claim if succeeds {
    finishes_edit(old slider, result, slider)
      and result.added is none
      and result.removed is none
      and slider.focus.size == 1
      and slider.focus[0] == thumb
      and editing.obeys_number((old slider).motion(slider.focus), number, slider.values)
  }

  slider.type_value(thumb, number)
}

// If the thumb fits on the stop that's typed, it goes exactly there, and no other moves.
pub fn typing_reaches_free_stop(edit slider: Slider, thumb: Size, stop: Int) {
  require not slider.is_dragging(), thumb < slider.values.size
  spec wanted = (old slider).values.with_item_at(thumb, stop)

  claim succeeds
  claim if slider.rules.allows(wanted) { slider.values == wanted and slider.committed == wanted }

  spec before = slider
  _ = type_for(edit slider, thumb, stop)
  proof if slider.rules.allows(wanted) {
    prove before.motion(slider.focus).can_reach(wanted)
    prove is_between(before.values, slider.values, wanted)
  }
}

// A new thumb goes on the nearest stop that's open to it, moves no other, and gets the focus.
pub fn add_near_number(edit slider: Slider, number: Int) -> Notices {
  spec rules = (old slider).rules
  spec values = old slider.values

  claim fails
    == ((old slider).is_dragging()
      or every stop: Int { not is_open_to(rules, values, number, stop) })
  claim if fails { identical(slider, old slider) }
  claim if succeeds {
    finishes_edit(old slider, result, slider)
      and result.removed is none
      and result.added is some(thumb)
      and slider.focus == [thumb]
      and editing.is_inserted(rules, values, Addition { thumb, layout: slider.values })
      and is_nearest_open(rules, values, number, slider.values[thumb])
  }

  proof {
    prove every stop: Int {
      editing.is_open(rules, values, value_scale(rules), place_of_value(rules.stops, number), stop)
        == is_open_to(rules, values, number, stop)
    } by {
      excess_is_in_value(rules, number)
    }
  }

  notices = slider.add_thumb(number)
  proof if notices.added is some(thumb) {
    prove editing.is_nearest_room(
      rules,
      values,
      value_scale(rules),
      place_of_value(rules.stops, number),
      slider.values[thumb],
    )
    prove is_nearest_open(rules, values, number, slider.values[thumb])
  }

  notices
}

// The stop has room, and no thumb is strictly between it and the number.
spec fn is_open_to(rules: Rules, values: [Int], number: Int, stop: Int) -> Bool {
  editing.has_room(rules, values, stop)
    and every value in values { not (number < value < stop or stop < value < number) }
}

spec fn is_nearest_open(rules: Rules, values: [Int], number: Int, stop: Int) -> Bool {
  is_open_to(rules, values, number, stop) and every other: Int {
    if is_open_to(rules, values, number, other) {
      (ours, theirs) = ((stop - number).abs(), (other - number).abs())
      ours < theirs or (ours == theirs and stop <= other)
    }
  }
}

spec fn value_scale(rules: Rules) -> Scale { Scale { track: value_track, stops: rules.stops } }

proof fn excess_is_in_value(rules: Rules, number: Int) {
  spec scale = value_scale(rules)
  spec place = place_of_value(rules.stops, number)

  claim every a: Int { scale.excess(a, place).sign() == (a - number).sign() }
  claim every a: Int {
    every b: Int {
      (scale.excess(a, place).abs() - scale.excess(b, place).abs()).sign()
        == ((a - number).abs() - (b - number).abs()).sign()
    }
  }

  factor = place.bottom
  prove every a: Int { scale.excess(a, place) == (a - number) * factor }
}

// A thumb can be removed whenever the others keep the rules without it, and none of them moves.
pub fn remove_at(edit slider: Slider, thumb: Int) -> Notices {
  spec values = old slider.values

  claim succeeds == (is_editable(old slider, thumb) and slider.rules.accepts(values.without(thumb)))
  claim if fails { identical(slider, old slider) }
  claim if succeeds {
    finishes_edit(old slider, result, slider)
      and result.added is none
      and result.removed is some(removed)
      and removed == thumb
      and slider.values == values.without(thumb)
      and focusing.is_focus_without(values, old slider.focus, thumb, slider.focus)
  }

  slider.remove_thumb(thumb)
}

// A spread gives the even layout, and the same thumbs keep the focus. It's refused only during a
// drag, or if that layout would break a gap.
pub fn spread_evenly(edit slider: Slider) -> Notices {
  spec values = old slider.values
  spec scale = (old slider).scale()

  claim if (old slider).is_dragging() { fails }
  claim if fails and not (old slider).is_dragging() {
    any layout: List<Int> {
      spreading.is_even(values, scale, layout)
        and slider.rules.are_stops(layout)
        and not slider.rules.allows(layout)
    }
  }

  claim if fails { identical(slider, old slider) }
  claim if succeeds {
    finishes_edit(old slider, result, slider)
      and result.added is none
      and result.removed is none
      and is_permutation(slider.focus, old slider.focus)
      and (slider.values != values or slider.focus == old slider.focus)
      and spreading.is_even(values, scale, slider.values)
  }

  slider.spread_thumbs()
}

// Spreading never moves the lowest or the highest thumb, and takes no thumb beyond another.
pub fn spread_keeps_ends(edit slider: Slider, thumb: Size, other: Size) {
  require thumb < slider.values.size, other < slider.values.size
  spec values = old slider.values

  claim slider.values.size == values.size
  claim if spreading.is_outermost(values, thumb) { slider.values[thumb] == values[thumb] }
  claim if is_below(values, thumb, other) { slider.values[thumb] <= slider.values[other] }

  spec scale = slider.scale()
  _ = spread_evenly(edit slider) catch _ { return }
  proof spreading.even_keeps_order(values, scale, slider.values)
  proof if spreading.is_outermost(values, thumb) {
    spreading.even_keeps_end(values, scale, slider.values, thumb)
  }
}

// After a spread, another succeeds, gives no notice and changes nothing.
pub fn second_spread_changes_nothing(edit slider: Slider) -> Bool {
  claim result

  spec before = slider
  _ = spread_evenly(edit slider) catch _ { return true }
  first = copy slider
  proof spreading.even_stays_even(before.values, before.scale(), first.values)
  prove every layout: List<Int> {
    if spreading.is_even(first.values, first.scale(), layout) { layout == first.values }
  } by {
    spreading.one_layout_is_even(first.values, first.scale(), layout, first.values)
  }

  notices = spread_evenly(edit slider) catch _ { return false }
  notices == Notices {} and slider.values == first.values and slider.focus == first.focus
}

spec fn is_editable(slider: Slider, thumb: Int) -> Bool {
  not slider.is_dragging() and 0 <= thumb < slider.values.size
}

// An edit that changes the values gives a preview and a commit of them, and any other gives
// neither.
spec fn finishes_edit(before: Slider, notices: Notices, after: Slider) -> Bool {
  not after.is_dragging()
    and identical(after.track, before.track)
    and identical(after.controls, before.controls)
    and notices.commit == notices.preview
    and if notices.preview is some(values) {
      values == after.values and values != before.values
    } else {
      after.values == before.values
    }
}
