// The rules that `Cutter.push` and `Cutter.finish` claim. Each says how a cutter, and the event
// that it has found, follow from what the cutter was before the call.

part of cutter

// The event starts where the last one ended, and the samples bear it out.
pub spec fn Cutter.finds_truly(self, before: Cutter, found: Event?) -> Bool {
  identical(@settings, before.settings)
    and @patience == before.patience
    and @history.extends(before.history)
    and advances(found, before.start, @start)
    and (if found is some(event) { is_genuine(event, @settings.dead_band, @patience) })
    and (if found is some(:cycle(cycle)) { @history.stays_high(cycle, @sample_count, @settings) })
    and (if found is some(:cycle(cycle)) { @history.confirms_cycle(cycle, @settings) })
    and (if found is some(:gap(gap)) { @history.confirms_gap(gap, before.deadline, @settings) })
}

// Each loss is announced once, and ends with a gap that has its first reason.
pub spec fn Cutter.announces_losses(self, before: Cutter, found: Event?) -> Bool {
  (found is some(:lost(_))) == (@is_lost() and not before.is_lost())
    and (found is some(:gap(gap)) and gap.reason != :partial)
      == (before.is_lost() and not @is_lost())
    and (if found is some(:gap(gap)) { (gap.reason == :stopped) == before.has_stopped() })
    and (if before.is_lost() and @is_lost() { @has_stopped() == before.has_stopped() })
}

// A rise that the trigger awaited ends what was open, and starts a cycle. Nothing else does.
pub spec fn Cutter.cuts_at_rises(self, before: Cutter, sample: F64, found: Event?) -> Bool {
  rises = before.rises_at(sample)
  (found is some(:cycle(_) | :gap(_))) == rises
    and (found is some(:cycle(_))) == (rises and not before.is_in_gap())
    and @is_in_gap() == (not rises and (before.is_in_gap() or @is_lost()))
}

// A gap's rise follows a crest that still counts, about the center of the time.
pub spec fn Cutter.waits_for_crest(self, before: Cutter, found: Event?) -> Bool {
  if found is some(:gap(Gap { start, end, .. })) {
    @history.follows_crest(
      start.sample, end.sample, before.deadline, before.line.band.center, @settings,
    )
  }
}

// With no rise, a loss comes at exactly the first unreadable sample or the deadline. No signal is
// lost as stopped before the deadline that its pace sets.
pub spec fn Cutter.loses_on_time(self, before: Cutter, sample: F64) -> Bool {
  is_sound = -1e100 <= sample <= 1e100
  open = @sample_count - before.start.sample
  is_due = before.is_lost() or not is_sound or open > before.deadline
  @is_lost() == (is_due and not before.rises_at(sample))
    and (before.rises_at(sample) or @deadline == before.deadline)
    and if @is_lost() and not before.is_lost() {
      @has_stopped() == is_sound and if is_sound { open > @settings.deadline(before.pace.longest) }
    }
}

// Each cycle has the pace so far, and then counts toward it. Nothing else does.
pub spec fn Cutter.keeps_pace(self, before: Cutter, found: Event?) -> Bool {
  match found {
    some(:cycle(cycle)) => @pace.follows(before.pace, cycle, @settings)
    else => @is_in_gap() or identical(@pace, before.pace)
  }
}

// A center that's known stays so, except that a guess goes at a loss.
pub spec fn Cutter.keeps_center(self, before: Cutter, found: Event?) -> Bool {
  is_dropped = before.has_guess() and found is some(:lost(_))
  @has_center() == (before.has_center() and not is_dropped)
}

// This sample would complete the rise that the trigger awaits.
spec fn Cutter.rises_at(self, sample: F64) -> Bool {
  -1e100 <= sample <= 1e100 and @trigger.stage is :awaiting_rise(_) and sample > @line.band.top()
}

pub spec fn Cutter.is_in_gap(self) -> Bool { @span is :gap(_) }

pub spec fn Cutter.has_stopped(self) -> Bool { @span is :gap(:stopped) }

pub spec fn Cutter.has_guess(self) -> Bool { @line.basis is :guessed(_) }
