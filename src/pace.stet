// Remembers how long the latest cycles took. Lengths here are in sample intervals.

pub type Pace {
  // The latest cycles since the last gap, oldest first.
  pub readonly lengths: List<F64> = [],

  // The longest of them, once there are enough to set a pace.
  pub readonly longest: F64? = none,
}

pub fn Pace.new() -> Pace { Pace {} }

// Adds a cycle, and keeps only the latest `count`.
pub fn Pace.add(edit self, length: F64, count: Int) {
  require count > 0

  @lengths.push(length)
  @lengths.remove_range(0, max(@lengths.size - count, 0))
  @longest = if @lengths.size == count { @lengths.max() } else { none }
}

pub fn Pace.clear(edit self) {
  @lengths.clear()
  @longest = none
}
