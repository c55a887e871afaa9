// Why thumbs that pass can skip what `skip_bad_gap` says. Each of its cases has a lemma.

part of motion

// Two thumbs are at the gap's ends, none is inside it, and it breaks the limit that it names.
spec fn Motion.is_bad_gap(self, placed: [Int], gap: BadGap, search: Direction) -> Bool {
  width = search.lead(gap.behind, gap.ahead)
  width >= 0
    and has_pair(placed, gap.behind, gap.ahead)
    and (every value in placed {
      search.lead(gap.behind, value) <= 0 or search.lead(gap.ahead, value) >= 0
    })
    and match gap.fault {
      :narrow(least) => least == @rules.min_gap and width < least
      :wide(most) => @rules.max_gap == most and width > most
    }
}

spec fn has_pair(values: [Int], one: Int, other: Int) -> Bool {
  any a in 0..values.size {
    any b in 0..values.size { a != b and values[a] == one and values[b] == other }
  }
}

spec fn Motion.has_still_thumb(self, placed: [Int], value: Int) -> Bool {
  any thumb in 0..placed.size { placed[thumb] == value and not @held.has(thumb) }
}

// Nothing fits until the shift is enough to take a thumb from the stop `from` to `to` or beyond.
spec fn Motion.must_reach(self, placed: [Int], from: Int, to: Int, search: Direction) -> Bool {
  stops = @rules.stops
  stops.includes(from) and search.lead(from, to) > 0 and every other: List<Int> {
    if @is_in_search(other, @shift_in(placed), search) {
      any stop in other {
        search.lead(to, stop) >= 0
          and search.lead(stops.number_of(from), stops.number_of(stop))
            <= search.lead(@shift_in(placed), @shift_in(other))
      }
    }
  }
}

proof fn count_held(placed: [Int], held: [Size], value: Int) {
  require placed.size <= Size.max_items(), held.size <= Size.max_items()
  require every j in 0..held.size {
    held[j] < placed.size and every i in 0..j { held[i] != held[j] }
  }

  claim placed.count(other => other == value) - held.count(thumb => placed[thumb] == value)
    == range_list(0, placed.size).count(thumb => placed[thumb] == value and not held.has(thumb))

  if held.last() is some(last) {
    rest = held[..held.size - 1]
    count_held(placed, rest, value)
    count_differs_at(
      range_list(0, placed.size),
      last,
      thumb => placed[thumb] == value and not held.has(thumb),
      thumb => placed[thumb] == value and not rest.has(thumb),
    )
  }
}

// In an allowed layout, any two thumbs are at least the least gap apart.
proof fn Motion.thumbs_are_apart(self, values: [Int], a: Int, b: Int) {
  require @rules.meeting is :pass,
    @rules.allows(values),
    0 <= a < values.size,
    0 <= b < values.size,
    a != b
  claim (values[a] - values[b]).abs() >= @rules.min_gap
}

// In an allowed layout, any stretch between two thumbs that's over the greatest gap has a thumb in
// it.
proof fn Motion.has_no_hole(self, values: [Int], from: Int, to: Int, search: Direction) {
  require @rules.meeting is :pass, @rules.allows(values)
  require @rules.max_gap is some(most) and search.lead(from, to) > most
  require any value in values { search.lead(value, from) >= 0 }
  require any value in values { search.lead(to, value) >= 0 }
  claim any value in values { search.lead(from, value) > 0 and search.lead(value, to) > 0 }

  row = values.sorted()
  (low, high) = (min(from, to), max(from, to))
  if row.find_where(value => value > low) is some(i) { prove i > 0 and row[i - 1] <= low }
}

// A held thumb that's too near a still one has to get clear of it on the far side.
proof fn Motion.must_clear(self, placed: [Int], from: Int, still: Int, search: Direction) {
  require @is_valid(), @is_placed(placed), @rules.meeting is :pass
  require has_pair(placed, from, still),
    @has_still_thumb(placed, still),
    (from - still).abs() < @rules.min_gap
  claim @must_reach(placed, from, still + search.lead(0, @rules.min_gap), search)

  thumbs = range_list(0, placed.size)
  if thumbs.first_where(t => placed[t] == still and not @held.has(t)) is some(b) {
    prove any a in thumbs { a != b and placed[a] == from }
    if thumbs.first_where(t => t != b and placed[t] == from) is some(a) {
      @thumbs_are_apart(@start, a, b)
      prove @held.has(a)
      prove every other: List<Int> {
        if @is_in_search(other, @shift_in(placed), search) {
          search.lead(still, other[a]) >= @rules.min_gap
        }
      } by {
        @thumbs_are_apart(other, a, b)
      }
    }
  }
}

// A wide gap that starts at a still thumb stays until a held one comes into it from behind.
proof fn Motion.must_fill(self, placed: [Int], gap: BadGap, search: Direction) {
  require @is_valid(), @is_placed(placed), @rules.meeting is :pass
  require @is_bad_gap(placed, gap, search),
    gap.fault is :wide(_),
    @has_still_thumb(placed, gap.behind)
  claim @must_cross(placed, gap.behind, search)

  @lies_ahead(placed, search)
  prove every other: List<Int> {
    if @is_in_search(other, @shift_in(placed), search) {
      any thumb in @held {
        search.lead(placed[thumb], gap.behind) >= 0 and search.lead(gap.behind, other[thumb]) > 0
      }
    }
  } by {
    @has_no_hole(other, gap.behind, gap.ahead, search)
  }
}

// Nothing fits until some held thumb has crossed this value.
spec fn Motion.must_cross(self, placed: [Int], value: Int, search: Direction) -> Bool {
  placed.size == @start.size and every other: List<Int> {
    if @is_in_search(other, @shift_in(placed), search) {
      any thumb in @held {
        search.lead(placed[thumb], value) >= 0 and search.lead(value, other[thumb]) > 0
      }
    }
  }
}

// The first thumb to cross a value is the one that's nearest to it.
proof fn Motion.must_lead(self, placed: [Int], value: Int, nearest: Int, search: Direction) {
  require @is_valid(), @is_placed(placed), @must_cross(placed, value, search)
  require @rules.stops.includes(nearest), search.lead(nearest, value) >= 0
  require every thumb in @held {
    search.lead(placed[thumb], value) < 0 or search.lead(placed[thumb], nearest) >= 0
  }

  claim @must_reach(placed, nearest, value + search.lead(0, 1), search)
}

// A wide gap that ends at a still thumb stays until the held one at its start has come near enough.
proof fn Motion.must_close(self, placed: [Int], gap: BadGap, search: Direction) {
  require @is_valid(), @is_placed(placed), @rules.meeting is :pass
  require @is_bad_gap(placed, gap, search), gap.fault is :wide(_)
  require @has_still_thumb(placed, gap.ahead), not @has_still_thumb(placed, gap.behind)
  claim @must_reach(placed, gap.behind, gap.ahead - search.lead(0, @rules.max_gap else 0), search)

  most = @rules.max_gap else 0
  if placed.find_where(value => value == gap.behind) is some(thumb) {
    prove @held.has(thumb)
    prove every other: List<Int> {
      if @is_in_search(other, @shift_in(placed), search) {
        search.lead(other[thumb], gap.ahead) <= most
      }
    } by {
      @nothing_overtakes(placed, gap, thumb, other, search)
      if search.lead(other[thumb], gap.ahead) > most {
        @has_no_hole(other, other[thumb], gap.ahead, search)
      }
    }
  }
}

// No thumb gets between the held one at a gap's start and the gap's end.
proof fn Motion.nothing_overtakes(
  self,
  placed: [Int],
  gap: BadGap,
  thumb: Int,
  other: [Int],
  search: Direction,
) {
  require @is_valid(), @is_placed(placed), @rules.meeting is :pass, @is_bad_gap(placed, gap, search)
  require 0 <= thumb < placed.size, placed[thumb] == gap.behind, @held.has(thumb)
  require @is_in_search(other, @shift_in(placed), search)
  claim every i in 0..other.size {
    search.lead(other[i], other[thumb]) >= 0 or search.lead(gap.ahead, other[i]) >= 0
  }

  @lies_ahead(placed, search)
  prove is_ahead(other, placed, search)
  prove every i in @held {
    if search.lead(placed[i], placed[thumb]) >= 0 { search.lead(other[i], other[thumb]) >= 0 }
  }
}

// On equal steps, a wide gap between held thumbs stays until its front has passed a still one.
proof fn Motion.must_straddle(self, placed: [Int], gap: BadGap, search: Direction) {
  require @is_valid(), @is_placed(placed), @rules.meeting is :pass, @rules.stops.is_stepped()
  require @is_bad_gap(placed, gap, search), gap.fault is :wide(_)
  require not @has_still_thumb(placed, gap.behind), not @has_still_thumb(placed, gap.ahead)
  claim @must_pass_one(placed, gap.ahead, search)

  if placed.find_where(value => value == gap.behind) is some(a)
      and placed.find_where(value => value == gap.ahead) is some(b) {
    prove every other: List<Int> {
      if @is_in_search(other, @shift_in(placed), search) {
        @has_passed_one(placed, gap.ahead, other, search)
      }
    } by {
      @straddles(placed, gap, a, b, other, search)
    }
  }
}

proof fn Motion.straddles(
  self,
  placed: [Int],
  gap: BadGap,
  a: Int,
  b: Int,
  other: [Int],
  search: Direction,
) {
  require @is_valid(), @is_placed(placed), @rules.meeting is :pass, @rules.stops.is_stepped()
  require @is_bad_gap(placed, gap, search),
    gap.fault is :wide(_),
    not @has_still_thumb(placed, gap.ahead)
  require 0 <= a < placed.size, placed[a] == gap.behind, @held.has(a)
  require 0 <= b < placed.size, placed[b] == gap.ahead, @held.has(b)
  require @is_in_search(other, @shift_in(placed), search)
  claim @has_passed_one(placed, gap.ahead, other, search)

  equal_shifts_keep_gap(@rules.stops, placed[a], placed[b], other[a], other[b])
  @has_no_hole(other, other[a], other[b], search)
  if other.find_where(
    value => search.lead(other[a], value) > 0 and search.lead(value, other[b]) > 0
  ) is some(inside) {
    prove not @held.has(inside)
    prove other[inside] == placed[inside] and search.lead(placed[a], other[a]) >= 0
  }
}

// Nothing fits until the held thumb at `from` has passed a still one that's ahead of it.
spec fn Motion.must_pass_one(self, placed: [Int], from: Int, search: Direction) -> Bool {
  every other: List<Int> {
    if @is_in_search(other, @shift_in(placed), search) {
      @has_passed_one(placed, from, other, search)
    }
  }
}

spec fn Motion.has_passed_one(
  self,
  placed: [Int],
  from: Int,
  other: [Int],
  search: Direction,
) -> Bool {
  other.size == placed.size and any thumb in 0..placed.size {
    @held.has(thumb) and placed[thumb] == from and any still in 0..placed.size {
      not @held.has(still)
        and search.lead(from, placed[still]) > 0
        and search.lead(placed[still], other[thumb]) > 0
    }
  }
}

// The first still thumb that it passes is the nearest.
proof fn Motion.must_pass(self, placed: [Int], from: Int, nearest: Int, search: Direction) {
  require @is_valid(), @is_placed(placed), @must_pass_one(placed, from, search)
  require @rules.stops.includes(from), search.lead(from, nearest) > 0
  require every thumb in 0..placed.size {
    @held.has(thumb)
      or search.lead(from, placed[thumb]) <= 0
      or search.lead(nearest, placed[thumb]) >= 0
  }

  claim @must_reach(placed, from, nearest + search.lead(0, 1), search)
}

// Any bad gap stays until the held thumbs move.
proof fn Motion.must_move(self, placed: [Int], gap: BadGap, search: Direction) {
  require @is_valid(), @is_placed(placed), @rules.meeting is :pass
  require @is_bad_gap(placed, gap, search), not @has_still_thumb(placed, gap.behind)
  claim @must_reach(placed, gap.behind, gap.behind + search.lead(0, 1), search)

  @bad_gap_is_refused(placed, gap, search)
  if placed.find_where(value => value == gap.behind) is some(a) {
    prove @held.has(a)
    prove every other: List<Int> {
      if @can_reach(other) and @shift_in(other) == @shift_in(placed) { other == placed }
    }

    prove every other: List<Int> {
      if @is_in_search(other, @shift_in(placed), search) { search.lead(gap.behind, other[a]) > 0 }
    }
  }
}

proof fn Motion.bad_gap_is_refused(self, placed: [Int], gap: BadGap, search: Direction) {
  require @rules.meeting is :pass, @is_bad_gap(placed, gap, search)
  claim not @rules.allows(placed)

  if @rules.allows(placed) {
    if gap.fault is :wide(_) { @has_no_hole(placed, gap.behind, gap.ahead, search) }
  }
}
