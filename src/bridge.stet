// Fills in short holes, before the samples are cut. A hole is a run of unreadable samples.
//
// Only a hole's end shows whether it's short, so its samples wait until then.

import ./history { History }
import ./holes { is_filling, is_on_line, is_open_hole }
import ./settings { is_readable }

// Keeps two channels in step, while each fills its own holes.
pub type Bridge { pub readonly first: Channel, pub readonly second: Channel }
  claim @first.waiting.size == @second.waiting.size and @first.limit == @second.limit

pub fn Bridge.new(limit: Size) -> Bridge {
  Bridge { first: Channel(limit), second: Channel(limit) }
}

// How many samples are waiting.
pub fn Bridge.size(self) -> Size { @first.waiting.size }

// How many of those come before any hole that may yet be filled.
pub fn Bridge.ready(self) -> Size { @size() - max(@first.missing, @second.missing) }

// Takes note of these samples without storing them, unless they'd have to wait. Most don't.
pub fn Bridge.let_through(edit self, first: F64, second: F64) -> Bool {
  claim if result {
    @size() == (old self).size() == 0
      and @first.limit == old @first.limit
      and identical(@first.given, (old @first.given).with_samples([first]))
      and identical(@first.passed, old @first.passed + [first])
  } else {
    identical(self, old self)
  }

  if @size() > 0 or @first.may_fill(first) or @second.may_fill(second) { return false }
  @first.let_through(first)
  @second.let_through(second)
  true
}

pub fn Bridge.push(edit self, first: F64, second: F64) {
  claim @size() == (old self).size() + 1 and @first.limit == old @first.limit
  claim identical(@first.given, (old @first.given).with_samples([first]))
  claim identical(@first.passed, old @first.passed)

  @first.push(first)
  @second.push(second)
}

// Gives up on any open hole. No line will span this point.
pub fn Bridge.finish(edit self) {
  claim @ready() == @size() == (old self).size() and @first.limit == old @first.limit
  claim identical(@first.given, (old @first.given).with_break())
  claim identical(@first.passed, old @first.passed)

  @first.finish()
  @second.finish()
}

// Forgets the samples that are ready, once they've been passed on.
pub fn Bridge.drop_ready(edit self) {
  claim @has_dropped_ready(old self)

  count = @ready()
  @first.drop_first(count)
  @second.drop_first(count)
}

pub type Channel {
  // The most samples that a hole may have, if it's to be filled.
  pub readonly limit: Size,

  // The latest samples, which haven't been passed on yet.
  pub readonly waiting: List<F64> = [],

  // Whether each of them was filled in.
  pub readonly filled: List<Bool> = [],

  // How many of those are in a hole that may yet be filled.
  pub readonly missing: Size = 0,

  // The sample before the missing ones. If it's unreadable, no line can start from it.
  edge: F64 = F64.nan(),

  // Every sample as it was given, and those that have been passed on, as they were then.
  pub readonly given: ProofOnly<History> = proof_only(History { samples: [], breaks: [0] }),
  pub readonly passed: ProofOnly<List<F64>> = proof_only([]),
}
  claim @missing <= @limit and @missing <= @waiting.size == @filled.size
  claim @passed.size + @waiting.size == @given.samples.size
  claim every position in @given.breaks { position <= @given.samples.size }
  claim ends_in_hole(@given, @edge, @missing, @limit)
  claim is_filling(@passed + @waiting, @given, @limit)

fn Channel.new(limit: Size) -> Channel { Channel { limit } }

fn Channel.push(edit self, sample: F64) {
  claim identical(@given, (old @given).with_samples([sample])) and identical(@passed, old @passed)
  claim @waiting.size == old @waiting.size + 1 and @limit == old @limit

  if @may_fill(sample) {
    @missing += 1
  } else {
    if is_readable(sample) { fill(edit @waiting, edit @filled, @missing, @edge, sample) }
    (@edge, @missing) = (sample, 0)
  }

  @waiting.push(sample)
  @filled.push(false)
  @given = proof_only(@given.with_samples([sample]))
}

fn Channel.let_through(edit self, sample: F64) {
  proved require @waiting.size == 0 and not @may_fill(sample)

  @edge = sample
  @given = proof_only(@given.with_samples([sample]))
  @passed = proof_only(@passed + [sample])
}

fn Channel.finish(edit self) {
  (@edge, @missing) = (F64.nan(), 0)
  @given = proof_only(@given.with_break())
}

fn Channel.drop_first(edit self, count: Size) {
  require count <= @waiting.size - @missing

  @passed = proof_only(@passed + @waiting[..count])
  @waiting.remove_range(0, count)
  @filled.remove_range(0, count)
}

// Whether this sample would start or lengthen a hole that may yet be filled.
fn Channel.may_fill(self, sample: F64) -> Bool {
  @missing < @limit and not is_readable(sample) and is_readable(@edge)
}

// Puts the last `missing` samples on the line between two others.
fn fill(edit samples: [F64], edit filled: [Bool], missing: Size, from: F64, to: F64) {
  require missing <= samples.size == filled.size

  spec first = samples.size - missing

  claim every at in 0..first { identical(samples[at], (old samples)[at]) }
  claim if is_readable(from) and is_readable(to) {
    every at in first..samples.size {
      is_on_line(samples[at], from, to, at - first + 1, missing + 1)
    }
  }

  start = samples.size - missing
  for at in start..samples.size {
    samples[at] = along(from, to, at - start + 1, missing + 1)
    filled[at] = true
  }
}

// The level after some of the equal steps that lead from one sample to another.
fn along(from: F64, to: F64, step: Int, steps: Int) -> F64 {
  claim if is_readable(from) and is_readable(to) and 0 < step < steps {
    is_on_line(result, from, to, step, steps)
  }

  // Dividing last keeps a line through round numbers exact, so it can tie with a band's edge.
  level = from + (to - from) * F64(step) / F64(steps)

  // With enough steps, rounding could carry the last ones past the end.
  level.clamp(min(from, to), max(from, to))
}

// The samples that were ready have been passed on, and nothing else has changed.
pub spec fn Bridge.has_dropped_ready(self, earlier: Bridge) -> Bool {
  @ready() == 0
    and @size() == earlier.size() - earlier.ready()
    and @first.limit == earlier.first.limit
    and identical(@first.given, earlier.first.given)
    and identical(@first.passed, earlier.first.passed + earlier.first.waiting[..earlier.ready()])
}

// If the edge is readable, the samples end with it and the missing ones. Otherwise no sample could
// end a short hole here.
spec fn ends_in_hole(given: History, edge: F64, missing: Int, limit: Int) -> Bool {
  end = given.samples.size
  if -1e100 <= edge <= 1e100 {
    is_open_hole(given, end - missing - 1, end, limit)
      and identical(edge, given.samples[end - missing - 1])
  } else {
    missing == 0 and every before in 0..end { not is_open_hole(given, before, end, limit) }
  }
}
