// The logic of a slider with several thumbs on one stepped track.

pub module

import ./src/problem
import ./src/stops

pub type Problem = problem.Problem
pub type Stops = stops.Stops
