// What follows from the package's claims, in a user's terms.

import ./cycles { History, Report, Settings, is_true_report }

// If a signal rises through the dead band of a fixed center within every stretch of `lost_after`,
// and there's no stall ratio, it's never lost, and all but its two ends are in cycles. `measure`
// and `measure_pair` both claim `is_true_report`.
pub proof fn healthy_is_never_lost(report: Report, samples: [F64], settings: Settings, level: F64) {
  spec recording = History { samples, breaks: [0, samples.size] }
  spec deadline = settings.deadline()

  require settings.is_valid(),
    identical(settings.center, :fixed(level)),
    settings.stall_ratio is none
  require is_true_report(report, samples, settings)
  require recording.is_readable(0, samples.size)
  require every from in 0..samples.size - deadline {
    recording.has_rise(from, from + deadline, level, settings)
  }

  claim report.totals.losses == 0
  claim every sample in deadline..samples.size - deadline {
    any cycle in report.cycles { cycle.start.sample <= sample < cycle.end.sample }
  }

  prove every gap in report.gaps {
    gap.reason == :partial
      and (gap.end.sample <= deadline or gap.start.sample >= samples.size - deadline)
  }

  prove every sample in deadline..samples.size - deadline {
    any cycle in report.cycles { cycle.start.sample <= sample < cycle.end.sample }
  } by {
    prove report.owner_count(sample) == 1
  }
}
