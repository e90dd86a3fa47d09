// Words for claims about lists of numbers that are in order.

pub spec fn are_rising(values: [Int]) -> Bool {
  every j in 0..values.size {
    values[j] >= 0 and every i in 0..j { values[i] < values[j] }
  }
}

// Whether the values are a set's members, in order, which are all below `limit`.
pub spec fn is_set(values: [Int], limit: Int) -> Bool {
  are_rising(values) and every value in values { value < limit }
}

// Unlike rising values, these may repeat.
pub spec fn are_in_order(values: [Int]) -> Bool {
  every j in 0..values.size {
    values[j] >= 0 and every i in 0..j { values[i] <= values[j] }
  }
}

// Returns how many of the values are below `limit`, if they're in order.
pub spec fn rank_of(values: [Int], limit: Int) -> Int {
  opaque

  claim 0 <= result <= values.size
  claim every at in 0..result { values[at] < limit }
  claim result == values.size or values[result] >= limit

  values.find_where(value => value >= limit) else values.size
}

pub proof fn rank_divides(values: [Int], limit: Int) {
  require are_in_order(values)

  about are_in_order(values), rank_of(values, limit)
  claim every at, value in values { (at < rank_of(values, limit)) == (value < limit) }
}

pub proof fn rank_steps(values: [Int], value: Int) {
  require are_rising(values)
  claim values.has(value) == (values.get(rank_of(values, value)) == value)
  claim rank_of(values, value + 1) == rank_of(values, value) + Int(values.has(value))
}

pub proof fn rank_is_place(values: [Int], at: Int) {
  require are_rising(values), 0 <= at < values.size
  claim rank_of(values, values[at]) == at
}

pub proof fn ranks_rise(values: [Int], low: Int, high: Int) {
  require low <= high
  claim rank_of(values, low) <= rank_of(values, high)
}

pub proof fn neighbors_rise(values: [Int]) {
  require every at in 0..values.size { values[at] > (values.get(at - 1) else -1) }
  claim are_rising(values)
}

// Each step between rising values is at least one.
pub proof fn rising_values_spread(values: [Int], i: Int, j: Int) {
  require are_rising(values), 0 <= i <= j < values.size
  claim values[j] - values[i] >= j - i

  if i < j { rising_values_spread(values, i, j - 1) }
}

pub proof fn set_fits(values: [Int], limit: Int) {
  require is_set(values, limit), limit >= 0
  claim values.size <= limit

  if values.size > 0 { rising_values_spread(values, 0, values.size - 1) }
}
