// A run of samples from both channels. Where there's no second channel, its samples are NaNs.

pub type Tape {
  pub readonly first: List<F64>,
  pub readonly second: List<F64>,

  // Whether each of the first channel's samples was filled in. It stops at the last that was, so a
  // signal with no holes pays nothing for it.
  filled: List<Bool>,
}
  claim @filled.size <= @first.size == @second.size

pub fn Tape.new() -> Tape { Tape { first: [], second: [], filled: [] } }

pub fn Tape.size(self) -> Size { @first.size }

pub fn Tape.is_filled(self, index: Size) -> Bool { index < @filled.size and @filled[index] }

// How many of the samples `from..to` were filled in.
pub fn Tape.count_filled(self, from: Size, to: Size) -> Size {
  var count = 0
  for index in from..min(to, @filled.size) {
    if @filled[index] { count += 1 }
  }

  count
}

pub fn Tape.push(edit self, first: F64, second: F64, is_filled: Bool) {
  claim identical(@first, old @first + [first])

  if is_filled {
    @filled.grow_to(@size(), false)
    @filled.push(true)
  }

  @first.push(first)
  @second.push(second)
}

// Drops all but the latest `count` samples.
pub fn Tape.keep_last(edit self, count: Int) {
  require count >= 0

  dropped = max(@size() - count, 0)
  @first.remove_range(0, dropped)
  @second.remove_range(0, dropped)
  @filled.remove_range(0, min(dropped, @filled.size))
}
