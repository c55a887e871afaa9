// The logic of a slider with several thumbs on one stepped track.

pub module

import ./src/problem
import ./src/rules { check_layout }
import ./src/stops

pub type Meeting = rules.Meeting
pub type Problem = problem.Problem
pub type Rules = rules.Rules
pub type Stops = stops.Stops

pub type Slider {
  pub readonly rules: Rules,
  // Each thumb's value. A thumb keeps its index here even after it has passed another.
  pub readonly values: List<Int>,
}
  // Every thumb rests on an allowed stop, with all gaps respected.
  claim @values.size > 0 and @rules.allows(@values)

// Makes a slider with a thumb at each value. Values that break the rules are refused, not adjusted.
pub fn Slider.new(take rules: Rules, values: [Int]) -> Slider fails Problem {
  claim if succeeds {
    result.values == values and identical(result.rules, old rules)
  }

  check_layout(rules, values)
  Slider { rules, values }
}
