// A run of samples from both channels. Where there's no second channel, its samples are NaNs.

pub type Tape {
  pub readonly first: List<F64>,
  pub readonly second: List<F64>,

  // Whether each of the first channel's samples was filled in.
  pub readonly filled: List<Bool>,
}
  claim @first.size == @second.size == @filled.size

pub fn Tape.new() -> Tape { Tape { first: [], second: [], filled: [] } }

pub fn Tape.size(self) -> Size { @first.size }

pub fn Tape.push(edit self, first: F64, second: F64, is_filled: Bool) {
  @first.push(first)
  @second.push(second)
  @filled.push(is_filled)
}

// Drops all but the latest `count` samples.
pub fn Tape.keep_last(edit self, count: Int) {
  require count >= 0

  dropped = max(@size() - count, 0)
  @first.remove_range(0, dropped)
  @second.remove_range(0, dropped)
  @filled.remove_range(0, dropped)
}
