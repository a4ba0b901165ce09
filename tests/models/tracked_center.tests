// A slow model of a meter whose center is tracked. It sees all the samples at once, searches them
// where the meter keeps state, and calls nothing of the package's. A sample takes a second.

import cycles { Center, Event, GapReason, Meter, Settings }
import random

import ../support/signals { with_holes }
import ./parts {
  Stretch, deadline_after, filled_in, is_stuck, missing_count, rise_boundary, rise_time,
  with_drawn_pace,
}

// An event, without the values that values.tests checks. Its time is that of its end.
data Mark { label: Text, time: F64, center: F64 = 0.0 }

data Model {
  settings: Settings,
  patience: Int,
  center: F64 = F64.nan(),
  weight: Int = 0,

  // Where the center should be, and whether the open cycle may still move it there.
  goal: F64 = F64.nan(),
  may_move: Bool = false,

  // The open piece, which is a cycle if it has no reason.
  from: Int = 0,
  from_time: F64 = 0.0,
  reason: GapReason? = :partial,

  // The periods of the cycles since the last gap.
  periods: List<F64> = [],

  // A rise has to begin at or after this sample, and perhaps from a crest.
  watched_from: Int = 0,
  needs_crest: Bool = false,

  // Where the stream began, and where the signal was last lost.
  stream_from: Int = 0,
  lost_at: Int = 0,
  marks: List<Mark> = [],

  // If the last piece was a cycle, its first sample and its center.
  last_cycle: (Int, F64)? = none,

  // The first sample of a cycle that has joined the open gap.
  joined_from: Int? = none,

  cycles: List<Counted> = [],
  dropped: Counted? = none,

  // Whether the open gap was lost sooner than `lost_after`.
  has_stalled: Bool = false,
}

// A cycle's samples, and its own values.
data Counted { from: Int, to: Int, period: F64, mean: F64, low: F64, high: F64 }

// The second largest, unless there's only one.
fn runner_up(values: [F64]) -> F64 { values.sorted()[max(values.size - 2, 0)] }

// The level and the crest of the wave that one of a group of cycles is a part of.
fn Model.read(self, own: Counted, group: [Counted]) -> (F64, F64) {
  var wave = copy group
  reach = @settings.dead_band
  steps = List.filled_by(
    wave.size - 1,
    at => (wave[at + 1].low - wave[at].low, wave[at + 1].high - wave[at].high),
  )

  differ = steps.any(((low, high)) => (high - low).abs() > reach)
    or (steps.any(step => step.0 > reach) and steps.any(step => step.0 < -reach))
  if not differ { wave = [own] }
  high = max(own.high, runner_up(wave.map(cycle => cycle.high)))
  low = min(own.low, -runner_up(wave.map(cycle => -cycle.low)))
  if @settings.center is :midrange { return (midrange([low, high]), high) }
  longest = runner_up(wave.map(cycle => cycle.period))
  area = wave.sum(cycle => min(cycle.period, longest) * cycle.mean)
  (area / wave.sum(cycle => min(cycle.period, longest)), high)
}

fn Model.center_of(self, counted: [Counted]) -> (F64, Int) {
  levels = List.filled_by(
    counted.size,
    at => @read(counted[at], counted[at - at % 12..].first_items(12)).0,
  )

  (mean(levels), counted.size)
}

fn mean(values: [F64]) -> F64 { values.sum() / F64(values.size) }

fn midrange(values: [F64]) -> F64 {
  ((values.min() else F64.nan()) + (values.max() else F64.nan())) / 2.0
}

fn rise_count(values: [F64], level: F64, dead_band: F64) -> Int {
  outside = values.filter(value => (value - level).abs() > dead_band)
  var count = 0
  for at in 1..outside.size {
    if outside[at - 1] < level < outside[at] { count += 1 }
  }

  count
}

// Tries a level between each two at which a value is on an edge of the dead band. Returns the
// middle of the first run of those that have the most rises.
fn busiest_level(values: [F64], dead_band: F64) -> F64? {
  var edges = values.flat_map(value => [value - dead_band, value + dead_band]).sorted()
  edges.dedup()
  counts = List.filled_by(
    max(edges.size - 1, 0),
    at => rise_count(values, midrange(edges[at..at + 2]), dead_band),
  )
  most = try counts.max()
  if most == 0 { return none }
  first = try counts.find(most)
  run = counts[first..].find_where(count => count < most) else counts.size - first
  midrange(edges[first..first + run + 1])
}

fn Model.is_lost(self) -> Bool { @reason is some(:stopped | :unreadable) }

fn Model.watch(edit self, from: Int, needs_crest: Bool) {
  @watched_from = from
  @needs_crest = needs_crest
}

fn Model.close(edit self, to: Int, time: F64, next: GapReason?) {
  center = if @reason is none { @center } else { 0.0 }
  from = @joined_from.take() else @from
  @marks.push(Mark { label: "{@reason?.name else "cycle"} {from}..{to}", time, center })
  @last_cycle = if @reason is none { (from, center) } else { none }
  if @reason is none { @periods.push(time - @from_time) } else { @periods.clear() }
  (@from, @from_time, @reason, @has_stalled) = (to, time, next, false)
}

fn Model.lose(edit self, at: Int, reason: GapReason) {
  if @is_lost() { return }
  (@reason, @lost_at) = (reason, at)
  @marks.push(Mark { label: "lost", time: F64(at) })
}

// Whether a rise that this sample completes follows a crest that still counts, or is a switch-on.
fn Model.is_armed(self, samples: [F64], at: Int) -> Bool {
  top = @center + @settings.dead_band
  is_in_time = at - @from <= deadline_after(@periods, @settings)
  for crest in reverse @watched_from..at {
    before = samples[@stream_from..crest].last_where(sample => not sample.is_nan())
    if samples[crest] > top and not (before is some(sample) and sample > top) {
      return if is_in_time { true } else { crest >= @lost_at and at - crest <= @patience }
    }
  }

  not @needs_crest and if @from == @stream_from { at - @from < @patience } else { is_in_time }
}

// If this sample completes a rise, returns the first sample after its crossing, and the time.
fn Model.crossing(self, samples: [F64], at: Int) -> (Int, F64)? {
  (bottom, top) = (@center - @settings.dead_band, @center + @settings.dead_band)
  if not (samples[at] > top) or not @is_armed(samples, at) { return none }
  watched = samples[@watched_from..at]
  crest = watched.find_last_where(sample => sample > top)
  trough = try watched.find_last_where(sample => sample < bottom)
  if trough < (crest else 0) or watched[trough..].any(sample => sample.is_nan()) { return none }
  first = @watched_from + trough
  time = rise_time(samples, first, at, @center, @settings.dead_band)
  (rise_boundary(samples, first, at, @center, @settings.dead_band), time)
}

fn Model.cut(edit self, samples: [F64], to: Int, time: F64) {
  if @reason is none {
    own = samples[@from..to].sorted()
    @cycles.push(Counted {
      from: @from,
      to,
      period: time - @from_time,
      mean: Stretch { from: @from_time, to: time }.average(samples),
      low: own[0],
      high: own[own.size - 1],
    })
  }

  @close(to, time, none)
}

// Counts the cycle that has just been cut toward the goal.
fn Model.track(edit self) {
  (level, crest) = @read(@cycles[@cycles.size - 1], @cycles.last_items(min(@periods.size, 12)))
  earlier = if crest > @goal + @settings.dead_band { @goal } else { @center }
  @weight = min(@weight + 1, @settings.tracking_cycles)
  @goal = (earlier * F64(@weight - 1) + level) / F64(@weight)
}

// Moves the center toward its goal, whose band this sample is the first of the cycle to be above.
fn Model.move(edit self, samples: [F64], at: Int) {
  @may_move = false
  var level = @goal
  for step in @from..at {
    if samples[step] < samples[step - 1] { level = min(level, samples[step] + @settings.dead_band) }
  }

  @center = level
  @watch(at, false)
}

fn Model.step(edit self, samples: [F64], at: Int, is_tracking: Bool) {
  if samples[at].is_nan() {
    @lose(at, :unreadable)
    return
  }

  if @crossing(samples, at) is some((to, time)) {
    is_cycle = @reason is none
    @cut(samples, to, time)
    @watch(at, false)
    @may_move = is_tracking
    if is_cycle and is_tracking { @track() }
  } else if at - @from >= deadline_after(@periods, @settings) and not @is_lost() {
    if @last_cycle is some((from, center))
        and is_stuck(samples[@from..at + 1], center + @settings.dead_band) {
      _ = @marks.pop()
      @joined_from = from
      (@center, @goal) = (center, center)
      @dropped = @cycles.pop()
      @watch(at + 1, true)
    }

    @has_stalled = at - @from < @patience
    @lose(at, :stopped)
  }

  if @reason is none and @may_move and samples[at] > @goal + @settings.dead_band {
    @move(samples, at)
  }
}

fn Model.recenter(edit self, at: Int, center: F64) {
  (@center, @goal) = (center, center)
  @watch(at, at > @from)
}

// What would happen from here to the end of these samples, if the center stayed at this level.
fn Model.trial(self, samples: [F64], from: Int, level: F64) -> Model {
  var trial = Model { ..self, marks: [], cycles: [], dropped: none }
  trial.recenter(from, level)
  for at in from..samples.size { trial.step(samples, at, false) }
  if trial.cycles.is_empty() and trial.dropped is some(only) { trial.cycles.push(only) }
  trial
}

// The center of these cycles, without any that tracking from it would put in a stall.
fn Model.settle(self, samples: [F64], from: Int, counted: [Counted]) -> (F64, Int) {
  (level, weight) = @center_of(counted)
  var tracked = Model { ..self, weight }, healthy = copy counted
  tracked.recenter(from, level)
  for at in from..samples.size {
    tracked.step(samples, at, true)
    if not tracked.has_stalled { continue }
    first = tracked.joined_from else tracked.from
    healthy.retain(cycle => not (first <= (cycle.from + cycle.to) / 2 <= at))
  }

  @center_of(if healthy.is_empty() { counted } else { healthy })
}

// The center of the samples from here on, and how many cycles it stands for.
fn Model.search(self, samples: [F64], from: Int) -> (F64, Int)? {
  readable = samples[from..].filter(sample => not sample.is_nan())
  for level in [mean(readable), midrange(readable)] {
    counted = @trial(samples, from, level).cycles
    if not counted.is_empty() { return @settle(samples, from, counted) }
  }

  if busiest_level(readable, @settings.dead_band) is some(level) {
    (rough, _) = @center_of(@trial(samples, from, level).cycles)
    counted = @trial(samples, from, rough).cycles
    if not counted.is_empty() { return @settle(samples, from, counted) }
  }

  end = from + (samples[from..].find_where(sample => sample.is_nan()) else samples.size - from)
  guessed = @trial(samples[..end], from, midrange(samples[from..end]))
  is_alive = not @is_lost() and guessed.marks.all(mark => mark.label != "lost")
  if is_alive and end - from > @patience { (guessed.center, 0) } else { none }
}

// Takes the samples that it hasn't reported yet, and then finishes.
fn Model.run(edit self, samples: [F64]) {
  var next_search = @from, is_guess = false
  for at in @from..samples.size {
    if at >= next_search and (@center.is_nan() or at - @from > @patience) {
      end = at + 3 * @patience
      found = @search(samples.first_items(end), at)
      @recenter(at, found?.0 else F64.nan())
      @weight = found?.1 else 0
      is_guess = found?.1 == 0
      next_search = if found is none and end <= samples.size { at + @patience } else { end }
    }

    @step(samples, at, true)
    if is_guess and @is_lost() {
      (@center, @weight, is_guess) = (F64.nan(), 0, false)
      if next_search <= samples.size { next_search = at + 1 }
    }
  }

  if @from == samples.size { return }
  @reason = @reason else :partial
  @close(samples.size, F64(samples.size), :partial)
  if @weight == 0 { @center = F64.nan() }
  @watch(samples.size, false)
  @stream_from = samples.size
}

fn Mark.of(event: Event) -> Mark {
  match event {
    :cycle(cycle) => Mark {
      label: "cycle {cycle.start.sample}..{cycle.end.sample}",
      time: cycle.end.time,
      center: cycle.center,
    }
    :gap(gap) => Mark {
      label: "{gap.reason.name} {gap.start.sample}..{gap.end.sample}",
      time: gap.end.time,
    }
    :lost(time) => Mark { label: "lost", time }
  }
}

// Noise with stalls, NaNs, spikes and jumps in level. Its samples never tie with a center, which
// the model rounds differently.
fn restless_signal(edit rng: random.Rng) -> List<F64> {
  var samples = List<F64>(), offset = 0.0
  for _ in 0..rng.below(if rng.chance(0.3) { 20 } else { 150 }) {
    if rng.chance(0.02) { offset = 5.0 * rng.normal() }
    scale = if rng.chance(0.02) { 20.0 } else { 2.0 }
    level = if rng.chance(0.03) { F64.nan() } else { offset + scale * rng.normal() }
    samples.grow_by(if rng.chance(0.05) { rng.below(40) } else { 1 }, level)
  }

  samples
}

test "a tracked center, its cuts and its losses agree with the model" (seed: u64) {
  expect_agreement(seed)
}

test "they agree where a filled sample is a hair above the midrange of its two sides" {
  expect_agreement(11536723543378420594)
}

fn expect_agreement(seed: u64) {
  var rng = random.stream(seed, each(0..8))
  patience = rng.between(2, 24)
  center: Center = each(:mean, :midrange)
  unpaced = Settings {
    sample_rate: 1.0,
    dead_band: 1.0,
    lost_after: F64(patience),
    center,
    tracking_cycles: rng.between(1, 8),
    bridge_samples: each(0, rng.between(1, patience - 1)),
  }

  settings = if each(false, true) { with_drawn_pace(unpaced, edit rng) } else { unpaced }
  var meter = Meter(settings), model = Model { settings, patience }
  var given = List<F64>(), samples = List<F64>(), reported = List<Event>()
  for _ in 0..3 {
    var stream = restless_signal(edit rng)
    if settings.bridge_samples > 0 { stream = with_holes(stream, edit rng) }
    given.extend(stream)
    samples.append(filled_in(stream, settings.bridge_samples))
    while meter.sample_count() < samples.size {
      reported.append(meter.push(given[meter.sample_count()..].first_items(rng.below(30))))
    }

    reported.append(meter.finish())
    model.run(samples)
  }

  for event in reported {
    if event is :cycle(cycle) { expect cycle.bridged == missing_count(given, cycle) }
  }

  marks = reported.map(Mark.of)
  expect marks.map(mark => mark.label) == model.marks.map(mark => mark.label)
  for index, mark in marks {
    expect mark.time.is_near(model.marks[index].time, 1e-6)
    expect mark.center.is_near(model.marks[index].center, 1e-6)
  }
}
