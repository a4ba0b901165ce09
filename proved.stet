// What follows from the package's claims, in a user's terms.

import ./cycles { Event, History, Meter, Report, Settings, is_true_once_filled, is_true_report }
import ./src/holes { has_long_hole, is_between, is_filling, is_short_hole, nothing_to_fill }

// If a signal rises through the dead band of a fixed center within every stretch of `lost_after`,
// and there's no stall ratio, it's never lost, and all but its two ends are in cycles. `measure`
// and `measure_pair` both claim `is_true_once_filled`, which is `is_true_report` if every sample is
// readable.
pub proof fn healthy_is_never_lost(report: Report, samples: [F64], settings: Settings, level: F64) {
  spec recording = History { samples, breaks: [0, samples.size] }
  spec patience = settings.patience()

  require settings.is_valid(),
    identical(settings.center, :fixed(level)),
    settings.stall_ratio is none
  require is_true_report(report, samples, settings)
  require recording.is_readable(0, samples.size)
  require every from in 0..samples.size - patience {
    recording.has_rise(from, from + patience, level, settings)
  }

  claim report.totals.losses == 0
  claim every sample in patience..samples.size - patience {
    any cycle in report.cycles { cycle.start.sample <= sample < cycle.end.sample }
  }

  prove every gap in report.gaps {
    gap.reason == :partial
      and (gap.end.sample <= patience or gap.start.sample >= samples.size - patience)
  }

  prove every sample in patience..samples.size - patience {
    any cycle in report.cycles { cycle.start.sample <= sample < cycle.end.sample }
  } by {
    prove report.owner_count(sample) == 1
  }
}

// If every sample is readable, the report is true of the recording just as it was given.
pub proof fn readable_needs_no_filling(report: Report, samples: [F64], settings: Settings) {
  spec recording = History { samples, breaks: [0, samples.size] }

  require is_true_once_filled(report, samples, settings), recording.is_readable(0, samples.size)

  claim is_true_report(report, samples, settings)

  // `is_true_once_filled` doesn't name its filling, so the lemma is applied to each one.
  prove every filled: History {
    if is_filling(filled.samples, recording, settings.bridge_samples) {
      identical(filled.samples, samples)
    }
  } by {
    nothing_to_fill(filled.samples, recording, settings.bridge_samples)
  }
}

// A readable sample is never changed. Any other that is changed lies between the readable samples
// on either side of its hole. Both channels of a `Bridge` claim `is_filling`.
pub proof fn filling_does_no_harm(filled: [F64], given: History, limit: Int, at: Int) {
  spec samples = given.samples

  require is_filling(filled, given, limit), 0 <= at < samples.size

  claim if given.is_readable(at, at + 1) { identical(filled[at], samples[at]) }
  claim identical(filled[at], samples[at]) or any before in 0..at {
    any after in at + 1..samples.size {
      is_short_hole(given, before, after, limit)
        and is_between(filled[at], samples[before], samples[after])
    }
  }
}

// No cycle of a report has a sample from a hole that's longer than `bridge_samples`.
pub proof fn report_has_no_long_hole(report: Report, samples: [F64], settings: Settings) {
  spec recording = History { samples, breaks: [0, samples.size] }

  require settings.is_valid(), is_true_once_filled(report, samples, settings)

  claim every cycle in report.cycles {
    not has_long_hole(cycle, recording, settings.bridge_samples)
  }
}

// Nor has any that a meter returns. `push`, `push_pair` and `finish` all claim `follows`.
pub proof fn stream_has_no_long_hole(meter: Meter, earlier: Meter, reported: [Event]) {
  require meter.follows(earlier, reported)

  claim every event in reported {
    if event is :cycle(cycle) {
      not has_long_hole(cycle, meter.history(), meter.bridge_samples())
    }
  }

  prove every event in reported {
    if event is :cycle(cycle) {
      meter.filled_history().is_readable(cycle.start.sample, cycle.end.sample)
    }
  }
}

// By default, a meter's events are about its samples just as they were given.
pub proof fn default_fills_nothing(meter: Meter) {
  require meter.bridge_samples() == 0

  claim identical(meter.filled_history(), meter.history())
}
