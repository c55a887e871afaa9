// The logic of a slider with several thumbs on one stepped track.

pub module

import ./src/problem
import ./src/rules { check_layout }
import ./src/stops
import ./src/track { Scale }

pub type Length = track.Length

pub type Coordinate = track.Coordinate

pub type Meeting = rules.Meeting
pub type Orientation = track.Orientation
pub type Problem = problem.Problem
pub type Rules = rules.Rules
pub type Spacing = track.Spacing
pub type Stops = stops.Stops
pub type Track = track.Track

pub type Slider {
  pub readonly rules: Rules,
  // Set this whenever the slider is moved or resized, even during a drag.
  pub track: Track,
  // Each thumb's value. A thumb keeps its index here even after it has passed another.
  pub readonly values: List<Int>,
}
  // Every thumb rests on an allowed stop, with all gaps respected.
  claim @values.size > 0 and @rules.allows(@values)

// Makes a slider with a thumb at each value. Values that break the rules are refused, not adjusted.
pub fn Slider.new(take rules: Rules, values: [Int], track: Track) -> Slider fails Problem {
  claim if succeeds {
    result.values == values and identical(result.rules, old rules)
  }

  check_layout(rules, values)
  Slider { rules, track, values }
}

// Returns where to draw the center of each thumb: its x, or its y on a vertical track.
pub fn Slider.positions(self) -> List<F64> { @values.map(value => @scale().position(value)) }

// Returns where to draw a stop's tick or label, or none if the value isn't a stop.
pub fn Slider.position_of(self, value: Int) -> F64? {
  if @rules.stops.has(value) { @scale().position(value) } else { none }
}

fn Slider.scale(self) -> Scale { Scale { track: @track, stops: @rules.stops } }
