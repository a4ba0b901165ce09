// Gathers the events of a whole recording.

import ./events { Boundary, Cycle, Event, Gap, tiles }
import ./totals { Totals }

// Everything that was found in a recording. Each list is in order of time.
pub data Report { cycles: List<Cycle>, gaps: List<Gap>, totals: Totals }

pub fn gather(reported: [Event]) -> Report {
  claim result.gathers(reported)

  var report = Report { cycles: [], gaps: [], totals: Totals() }
  for index, event in reported {
    invariant report.has_true_totals()
    invariant every end: Boundary {
      if tiles(reported[..index], origin, end) { report.reaches(end) }
    }

    // Neither list has anything that wasn't reported.
    invariant every cycle in report.cycles {
      any other in reported { identical(other, :cycle(cycle)) }
    }

    report.add(event)
  }

  report
}

fn Report.add(edit self, event: Event) {
  @totals.add(event)
  match event {
    :cycle(cycle) => @cycles.push(cycle)
    :gap(gap) => @gaps.push(gap)
    :lost(_) => {}  // Its gap says so too.
  }
}

const origin = Boundary { sample: 0, time: 0.0 }

// It holds just these events' cycles and gaps, and counts their losses.
pub spec fn Report.gathers(self, reported: [Event]) -> Bool {
  opaque

  @has_true_totals()
    and @totals.losses == reported.count(event => event is :lost(_))
    and @lost_gap_count() == reported.count(event => event is :gap(gap) and gap.reason != :partial)
    and (every end: Boundary {
      if tiles(reported, origin, end) { @reaches(end) }
    })
    and (every cycle in @cycles {
      any event in reported { identical(event, :cycle(cycle)) }
    })
    and (every gap in @gaps {
      any event in reported { identical(event, :gap(gap)) }
    })
}

// The counts are those of the lists.
pub spec fn Report.has_true_totals(self) -> Bool {
  @totals.cycles == @cycles.size
    and @totals.gaps == @gaps.size
    and @totals.weak_cycles == @cycles.count(cycle => cycle.is_weak)
    and @totals.samples_in_cycles == @cycles.sum(cycle => cycle.end.sample - cycle.start.sample)
    and @totals.samples_in_gaps == @gaps.sum(gap => gap.end.sample - gap.start.sample)
    and @totals.bridged == @cycles.sum(cycle => cycle.bridged)
}

pub spec fn Report.lost_gap_count(self) -> Int { @gaps.count(gap => gap.reason != :partial) }

// How many cycles and gaps have this sample.
pub spec fn Report.owner_count(self, sample: Int) -> Int {
  @cycles.count(cycle => cycle.start.sample <= sample < cycle.end.sample)
    + @gaps.count(gap => gap.start.sample <= sample < gap.end.sample)
}

// Each of the first `size` samples is in exactly one cycle or gap, and no other sample is in any.
pub spec fn Report.covers_once(self, size: Int) -> Bool {
  every sample: Int {
    @owner_count(sample) == if 0 <= sample < size { 1 } else { 0 }
  }
}

// Each cycle or gap starts at the origin, or at the very sample and time where another one ends.
pub spec fn Report.shares_boundaries(self) -> Bool {
  (every cycle in @cycles {
    cycle.start.sample < cycle.end.sample and @has_boundary(cycle.start)
  })
    and (every gap in @gaps {
      gap.start.sample < gap.end.sample and @has_boundary(gap.start)
    })
}

spec fn Report.has_boundary(self, boundary: Boundary) -> Bool {
  identical(boundary, origin)
    or (any cycle in @cycles { identical(cycle.end, boundary) })
    or (any gap in @gaps { identical(gap.end, boundary) })
}

pub spec fn Report.is_in_order(self) -> Bool {
  (every at in 1..@cycles.size { @cycles[at - 1].end.sample <= @cycles[at].start.sample })
    and (every at in 1..@gaps.size { @gaps[at - 1].end.sample <= @gaps[at].start.sample })
}

// It accounts for everything up to this boundary.
pub spec fn Report.reaches(self, end: Boundary) -> Bool {
  @covers_once(end.sample)
    and @shares_boundaries()
    and @is_in_order()
    and @has_boundary(end)
    and @totals.samples_in_cycles + @totals.samples_in_gaps == end.sample
    and (every cycle in @cycles { cycle.end.sample <= end.sample })
    and (every gap in @gaps { gap.end.sample <= end.sample })
}
