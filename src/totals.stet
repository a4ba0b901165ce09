// Running totals of a meter's events, in constant memory.

import ./events { Boundary, Comparison, Cycle, Event }

// A meter keeps totals since its start. For any other stretch, add its events to a new `Totals`.
pub type Totals {
  pub readonly cycles: Size = 0,
  pub readonly weak_cycles: Size = 0,
  pub readonly gaps: Size = 0,
  pub readonly losses: Size = 0,
  pub readonly samples_in_cycles: Size = 0,
  pub readonly samples_in_gaps: Size = 0,

  // How many of the cycles' samples in the first channel were filled in.
  pub readonly bridged: Size = 0,

  // The largest ratio of a period to its own cycle's pace. It's none until a cycle has had a pace.
  pub readonly slowdown: F64? = none,
  mean_period: F64 = 0.0,
  squared_deviations: F64 = 0.0,
  shortest: F64 = F64.infinity(),
  longest: F64 = 0.0,
  compared_time: F64 = 0.0,
  average_product: F64 = 0.0,

  // Leads are added as unit vectors, so that 179 and -179 degrees average to 180, and not to 0.
  lead_count: Size = 0,
  lead_cos_sum: F64 = 0.0,
  lead_sin_sum: F64 = 0.0,
}

// How steady the periods were, in seconds.
pub data Regularity {
  mean_period: F64,
  shortest: F64,
  longest: F64,

  // The periods' standard deviation, taking them as the whole population.
  deviation: F64,
}

// The deviation as a share of the mean period. It's 0 if every period is the same.
pub fn Regularity.variation(self) -> F64 { @deviation / @mean_period }

// The first channel's average lead over the second.
pub data Phase {
  // From -180 to 180.
  degrees: F64,

  // It's 1 if every cycle had the same lead. Near 0, the leads cancel, and `degrees` means little.
  steadiness: F64,
}

pub fn Totals.new() -> Totals { Totals {} }

pub fn Totals.add(edit self, event: Event) {
  match event {
    :cycle(cycle) => @add_cycle(cycle)
    :gap(gap) => {
      @gaps += 1
      add_samples(edit @samples_in_gaps, gap.start, gap.end)
    }
    :lost(_) => @losses += 1
  }
}

pub fn Totals.add_all(edit self, reported: [Event]) {
  claim @counts(old self, reported)

  for index, event in reported {
    invariant @counts(old self, reported[..index])

    @add(event)
  }
}

// Returns none until there has been a cycle.
pub fn Totals.regularity(self) -> Regularity? {
  claim (result is none) == (@cycles == 0)

  if @cycles == 0 { return none }
  deviation = (@squared_deviations / F64(@cycles)).sqrt()
  Regularity { mean_period: @mean_period, shortest: @shortest, longest: @longest, deviation }
}

// The average over time of the channels' product. Returns none until a cycle has had both.
pub fn Totals.mean_product(self) -> F64? {
  if @compared_time > 0.0 { @average_product } else { none }
}

// Returns none until a cycle has had a lead.
pub fn Totals.phase(self) -> Phase? {
  if @lead_count == 0 { return none }
  Phase {
    degrees: @lead_sin_sum.atan2(@lead_cos_sum).to_degrees(),

    // Rounding can take the length of a mean of unit vectors just past 1.
    steadiness: min(@lead_sin_sum.hypot(@lead_cos_sum) / F64(@lead_count), 1.0),
  }
}

fn Totals.add_cycle(edit self, cycle: Cycle) {
  @cycles += 1
  if cycle.is_weak { @weak_cycles += 1 }
  add_samples(edit @samples_in_cycles, cycle.start, cycle.end)
  @bridged = Size.of(@bridged + cycle.bridged) else panic("a stream has fewer than 2^56 samples")
  @shortest = min(@shortest, cycle.period)
  @longest = max(@longest, cycle.period)
  if cycle.pace is some(pace) { @slowdown = max(@slowdown else 0.0, cycle.period / pace) }
  if cycle.second is some(second) { @add_comparison(second, cycle.period) }

  // This is Welford's method. A sum of squares would lose the tiny spread of a steady signal.
  surprise = cycle.period - @mean_period
  @mean_period += surprise / F64(@cycles)
  @squared_deviations += surprise * (cycle.period - @mean_period)
}

fn add_samples(edit total: Size, start: Boundary, end: Boundary) {
  total = Size.of(total + end.sample - start.sample)
    else panic("events run forward, and have fewer than 2^56 samples")
}

fn Totals.add_comparison(edit self, second: Comparison, period: F64) {
  @compared_time += period
  @average_product += (second.mean_product - @average_product) * (period / @compared_time)
  if second.lead is some(lead) {
    @lead_count += 1
    @lead_cos_sum += lead.degrees.to_radians().cos()
    @lead_sin_sum += lead.degrees.to_radians().sin()
  }
}

// Each count has grown by just what these events hold.
pub spec fn Totals.counts(self, earlier: Totals, reported: [Event]) -> Bool {
  @cycles == earlier.cycles + reported.count(event => event is :cycle(_))
    and @gaps == earlier.gaps + reported.count(event => event is :gap(_))
    and @losses == earlier.losses + reported.count(event => event is :lost(_))
    and @weak_cycles
      == earlier.weak_cycles + reported.count(event => event is :cycle(cycle) and cycle.is_weak)
    and @samples_in_cycles == earlier.samples_in_cycles + reported.sum(event => cycle_size(event))
    and @samples_in_gaps == earlier.samples_in_gaps + reported.sum(event => gap_size(event))
    and @bridged == earlier.bridged + reported.sum(event => filled_count(event))
}

spec fn cycle_size(event: Event) -> Int {
  if event is :cycle(cycle) { cycle.end.sample - cycle.start.sample } else { 0 }
}

spec fn filled_count(event: Event) -> Int {
  if event is :cycle(cycle) { cycle.bridged } else { 0 }
}

spec fn gap_size(event: Event) -> Int {
  if event is :gap(gap) { gap.end.sample - gap.start.sample } else { 0 }
}
