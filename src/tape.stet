// A run of samples from both channels. Where there's no second channel, its samples are NaNs.

pub type Tape { pub readonly first: List<F64>, pub readonly second: List<F64> }
  claim @first.size == @second.size

pub fn Tape.new() -> Tape { Tape { first: [], second: [] } }

pub fn Tape.size(self) -> Size { @first.size }

pub fn Tape.push(edit self, first: F64, second: F64) {
  @first.push(first)
  @second.push(second)
}

// Drops all but the latest `count` samples.
pub fn Tape.keep_last(edit self, count: Int) {
  require count >= 0

  dropped = max(@size() - count, 0)
  @first.remove_range(0, dropped)
  @second.remove_range(0, dropped)
}
