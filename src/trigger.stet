// Tells a wave's upward crossings of a level from those of a ripple.
//
// A crossing counts only if the signal comes from below the dead band and goes on to leave it at
// the top. A rise runs from the last sample below the band to the first one above it.

import ./center_line { Band }

// While it awaits a rise, the trigger counts the samples since the last one below the band.
pub type Stage = awaiting_crest | awaiting_trough | awaiting_rise(Size)

pub type Trigger {
  pub readonly stage: Stage = :awaiting_trough,

  // How many samples have followed the last one at which the signal came up above the band.
  pub readonly since_crest: Size = 0,

  // The last readable sample, if there has been one.
  pub readonly latest: F64 = F64.nan(),
}

pub fn Trigger.new() -> Trigger { Trigger {} }

// How many samples have followed the first of a rise that's under way, or 0 if there's none.
pub fn Trigger.climbed(self) -> Size {
  if @stage is :awaiting_rise(count) { count } else { 0 }
}

// Abandons the swing that's under way. No crossing counts until the signal has made a whole one.
pub fn Trigger.disarm(edit self) { @stage = :awaiting_crest }

// Passes over an unreadable sample. No rise spans it, and it's no sign of life.
pub fn Trigger.skip(edit self) {
  @since_crest += 1
  if @stage is :awaiting_rise(_) { @stage = :awaiting_trough }
}

// Carries on from the latest sample, which is still a crest now that the band has moved.
pub fn Trigger.keep_crest(edit self) { @stage = :awaiting_trough }

// If this sample completes a rise, returns how many steps that took.
pub fn Trigger.step(edit self, sample: F64, band: Band) -> Size? {
  claim (result is not none) == (old @stage is :awaiting_rise(_) and sample > band.top())
  claim if @stage is :awaiting_rise(_) { old @stage is :awaiting_rise(_) or sample < band.bottom() }

  was_high = replace(edit @latest, sample) > band.top()
  if sample > band.top() {
    if was_high and @stage is not :awaiting_rise(_) {
      @since_crest += 1
      return none
    }

    @since_crest = 0
    :awaiting_rise(count) = replace(edit @stage, :awaiting_trough) else return none
    return one_more(count)
  }

  @since_crest += 1
  match @stage {
    :awaiting_crest => {}
    :awaiting_trough => if sample < band.bottom() { @stage = :awaiting_rise(0) }
    :awaiting_rise(count) => {
      @stage = :awaiting_rise(if sample < band.bottom() { 0 } else { one_more(count) })
    }
  }

  none
}

fn one_more(count: Size) -> Size {
  Size.of(count + 1) else panic("a stream has fewer than 2^56 samples")
}
