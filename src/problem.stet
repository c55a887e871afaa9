// Why a slider's declaration, its new values or an edit was refused.
pub type Problem =
  | no_stops
  | stop_out_of_range(Int)
  | bad_step(Int)
  | min_gap_above_max
  | no_thumbs
  | not_a_stop(Int)
  | out_of_order(Int, Int)
  | too_close(Int, Int)
  | too_far(Int, Int)
  | dragging
  | no_such_thumb(Int)
  | no_room(Int)
  | only_thumb

pub Problem is Shown {
  fn text(self) -> Text {
    match self {
      :no_stops => "there are no stops"
      :stop_out_of_range(value) => "the stop {value} is farther than 2^53 from zero"
      :bad_step(step) => "steps of {step} don't lead from the first stop to the last"
      :min_gap_above_max => "min_gap is greater than max_gap"
      :no_thumbs => "there are no thumbs"
      :not_a_stop(value) => "{value} isn't one of the stops"
      :out_of_order(a, b) => "{a} is listed before {b}, but these thumbs can't pass each other"
      :too_close(a, b) => "the thumbs at {a} and {b} are closer than min_gap"
      :too_far(a, b) => "the thumbs at {a} and {b} are farther apart than max_gap"
      :dragging => "a drag is under way"
      :no_such_thumb(thumb) => "there is no thumb {thumb}"
      :no_room(number) => "there is no room for a thumb near {number}"
      :only_thumb => "the only thumb can't be removed"
    }
  }
}
