// Why a slider's declaration was refused.
pub type Problem = no_stops | stop_out_of_range(Int) | bad_step(Int)

pub Problem is Shown {
  fn text(self) -> Text {
    match self {
      :no_stops => "there are no stops"
      :stop_out_of_range(value) => "the stop {value} is farther than 2^53 from zero"
      :bad_step(step) => "steps of {step} don't lead from the first stop to the last"
    }
  }
}
