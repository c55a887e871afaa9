fn Stops.all(self) -> List<Int> { List.filled_by(@count(), index => @value_at(index)) }

expect Stops.stepped(-10, 20, 10).all() == [-10, 0, 10, 20]
expect Stops.stepped(7, 7).all() == [7]
expect Stops.listed([50, -3, 10, 50]).all() == [-3, 10, 50]

test "stops that make no sense are refused" {
  expect Stops.stepped(1, 0) fails :no_stops
  expect Stops.listed([]) fails :no_stops
  expect Stops.stepped(0, 100, each(0, -5, 30)) fails :bad_step(_)
  expect Stops.stepped(0, Int.max_value()) fails :stop_out_of_range(_)
  expect Stops.listed([0, -max_magnitude - 1]) fails :stop_out_of_range(_)
}

test "a value is rounded to the next stop in either direction" {
  stops = each(Stops.stepped(-7, 8, 5), Stops.listed([-7, -6, 0, 8]))
  all = stops.all()
  for value in -7..=8 {
    expect stops.has(value) == all.has(value)
    expect stops.at_or_beyond(value, :up) == all.filter(stop => stop >= value).min()
    expect stops.at_or_beyond(value, :down) == all.filter(stop => stop <= value).max()
  }

  expect stops.at_or_beyond(9, :up) is none and stops.at_or_beyond(-8, :down) is none
}

test "the widest track has a stop at every whole number" {
  stops = Stops.stepped(-max_magnitude, max_magnitude)
  expect stops.value_at(stops.count() - 1) == max_magnitude
  expect stops.index_of(1) == max_magnitude + 1
}
