// Times a signal's passage through the dead band. Times here are in sample intervals.
//
// A signal that rests in the band has no one moment at which it meets the center. Noise, or the
// least move of a tracked center, would shift that moment along the whole rest.

import ./center_line { Band }
import ./trace { crossing_fraction }

pub type Direction = rise | fall

// It's `fraction` of the way to the sample `next` from the one before.
pub data Crossing { next: Size, fraction: F64 }

pub fn Crossing.time(self) -> F64 { F64(@next - 1) + @fraction }

// Where the samples cross, if they run from the last one on one side of the band to the first one
// on the other.
pub fn crossing(passage: [F64], band: Band, direction: Direction) -> Crossing {
  require passage.size >= 2

  claim 0 < result.next < passage.size
  claim if direction == :rise and passage[0] < band.center < passage[passage.size - 1] {
    if every at in 1..passage.size { passage[at - 1] < passage[at] } {
      passage[result.next - 1] <= band.center < passage[result.next]
    } else {
      2 * (result.next - 1) <= passage.size - 1 <= 2 * result.next
    }
  }

  if is_steady(passage, direction) {
    at_center(passage, band.center, direction)
  } else if direction == :rise {
    between_edges(passage, band.bottom(), band.top())
  } else {
    between_edges(passage, band.top(), band.bottom())
  }
}

// When the last fall crosses, in samples that have a crest and end in a trough.
pub fn last_fall(samples: [F64], band: Band) -> F64 {
  proved require samples.size > 0 and samples[samples.size - 1] < band.bottom()
  proved require any at in 0..samples.size - 1 { samples[at] > band.top() }

  claim never panics

  crest = samples[..samples.size - 1].find_last_where(sample => sample > band.top())
    else panic("there's a crest")
  in_band =
    samples[crest + 1..].find_where(sample => sample < band.bottom()) else panic("there's a trough")
  F64(crest) + crossing(samples[crest..crest + in_band + 2], band, :fall).time()
}

// Whether going from one level to the other is strictly this way.
fn Direction.leads(self, from: F64, to: F64) -> Bool {
  match self {
    :rise => from < to
    :fall => from > to
  }
}

fn is_steady(passage: [F64], direction: Direction) -> Bool {
  for at in 1..passage.size {
    if not direction.leads(passage[at - 1], passage[at]) { return false }
  }

  true
}

fn at_center(passage: [F64], center: F64, direction: Direction) -> Crossing {
  require passage.size >= 2

  var next = 1
  while next < passage.size - 1 and not direction.leads(center, passage[next]) { next += 1 }
  Crossing { next, fraction: crossing_fraction(passage[next - 1], passage[next], center) }
}

// Halfway between entering the band and leaving it.
fn between_edges(passage: [F64], entry: F64, exit: F64) -> Crossing {
  require passage.size >= 2

  // Measuring each edge from its own end puts a symmetric passage's crossing exactly in its middle.
  last = passage.size - 1
  before_entry = crossing_fraction(passage[0], passage[1], entry)
  after_exit = crossing_fraction(passage[last], passage[last - 1], exit)
  past_middle = (before_entry - after_exit) / 2.0

  if last % 2 == 1 {
    Crossing { next: (last + 1) / 2, fraction: 0.5 + past_middle }
  } else if past_middle < 0.0 {
    Crossing { next: last / 2, fraction: 1.0 + past_middle }
  } else {
    Crossing { next: last / 2 + 1, fraction: past_middle }
  }
}
