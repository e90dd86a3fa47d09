// Words for claims about lists of numbers that are in order.

pub spec fn are_rising(values: [Int]) -> Bool {
  every j in 0..values.size {
    values[j] >= 0 and every i in 0..j { values[i] < values[j] }
  }
}

// Whether the values are a set's members, in order, which are all below `limit`.
pub spec fn is_set(values: [Int], limit: Int) -> Bool {
  are_rising(values) and every value in values { value < limit }
}

// Unlike rising values, these may repeat.
pub spec fn are_in_order(values: [Int]) -> Bool {
  every j in 0..values.size {
    values[j] >= 0 and every i in 0..j { values[i] <= values[j] }
  }
}

// Returns how many of the values are below `limit`, if they're in order.
pub spec fn rank_of(values: [Int], limit: Int) -> Int {
  opaque

  claim 0 <= result <= values.size
  claim every at in 0..result { values[at] < limit }
  claim result == values.size or values[result] >= limit

  values.find_where(value => value >= limit) else values.size
}

pub proof fn rank_divides(values: [Int], limit: Int) {
  require are_in_order(values)

  about are_in_order(values), rank_of(values, limit)
  claim every at, value in values { (at < rank_of(values, limit)) == (value < limit) }
}

pub proof fn rank_steps(values: [Int], value: Int) {
  require are_rising(values)
  claim values.has(value) == (values.get(rank_of(values, value)) == value)
  claim rank_of(values, value + 1) == rank_of(values, value) + Int(values.has(value))
}

pub proof fn rank_is_place(values: [Int], at: Int) {
  require are_rising(values), 0 <= at < values.size
  claim rank_of(values, values[at]) == at
}

pub proof fn ranks_rise(values: [Int], low: Int, high: Int) {
  require low <= high
  claim rank_of(values, low) <= rank_of(values, high)
}

pub proof fn neighbors_rise(values: [Int]) {
  require every at in 0..values.size { values[at] > (values.get(at - 1) else -1) }
  claim are_rising(values)
}

// Each step between rising values is at least one.
pub proof fn rising_values_spread(values: [Int], i: Int, j: Int) {
  require are_rising(values), 0 <= i <= j < values.size
  claim values[j] - values[i] >= j - i

  if i < j { rising_values_spread(values, i, j - 1) }
}

pub proof fn set_fits(values: [Int], limit: Int) {
  require is_set(values, limit), limit >= 0
  claim values.size <= limit

  if values.size > 0 { rising_values_spread(values, 0, values.size - 1) }
}

// Returns each value without its lowest bits, which names the group or the bucket that it's in.
pub spec fn shifted(values: [Int], width: Int) -> [Int] {
  opaque

  require 0 <= width < 64
  claim result.size == values.size
  claim every at, value in values { result[at] == value >> width }

  values.map(value => value >> width)
}

pub proof fn shifted_set_is_in_order(values: [Int], limit: Int, width: Int) {
  require is_set(values, limit), limit < 1 << 63, 0 <= width < 64
  claim are_in_order(shifted(values, width))
  claim every value in shifted(values, width) { value <= (limit - 1) >> width }
}

pub proof fn ranks_agree(a: [Int], a_limit: Int, b: [Int], b_limit: Int) {
  require a.size == b.size, every at, value in a { (value < a_limit) == (b[at] < b_limit) }
  claim rank_of(a, a_limit) == rank_of(b, b_limit)
}

pub proof fn same_members(a: [Int], b: [Int], limit: Int) {
  require is_set(a, limit),
    is_set(b, limit),
    every value in 0..limit { a.has(value) == b.has(value) }
  claim a == b

  prove every value in a { b.has(value) }
  prove every value in b { a.has(value) }

  same_members_sorted(a, b, (x, y) => x < y)
}

pub proof fn run_is_ranked(values: [Int], start: Int, end: Int) {
  require are_rising(values), start <= end, every value in start..end { values.has(value) }
  claim rank_of(values, end) == rank_of(values, start) + end - start

  if start < end { run_is_ranked(values, start, end - 1) }
}

pub proof fn rank_grows_slowly(values: [Int], start: Int, end: Int) {
  require are_rising(values), start <= end
  decreases end - start
  claim rank_of(values, end) <= rank_of(values, start) + end - start

  if start < end { rank_grows_slowly(values, start, end - 1) }
}

pub proof fn full_set_has_all(values: [Int]) {
  require is_set(values, values.size)
  claim every at, value in values { value == at } by { rising_values_spread(values, 0, at) }
}
