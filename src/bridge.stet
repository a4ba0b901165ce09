// Fills in short holes, before the samples are cut. A hole is a run of unreadable samples.
//
// Only a hole's end shows whether it's short, so its samples wait until then.

import ./settings { is_readable }

// Keeps two channels in step, while each fills its own holes.
pub type Bridge { pub readonly first: Channel, pub readonly second: Channel }
  claim @first.waiting.size == @second.waiting.size

pub fn Bridge.new(limit: Size) -> Bridge {
  Bridge { first: Channel(limit), second: Channel(limit) }
}

// How many samples are waiting.
pub fn Bridge.size(self) -> Size { @first.waiting.size }

// How many of those come before any hole that may yet be filled.
pub fn Bridge.ready(self) -> Size { @size() - max(@first.missing, @second.missing) }

// Takes note of these samples without storing them, unless they'd have to wait. Most don't.
pub fn Bridge.let_through(edit self, first: F64, second: F64) -> Bool {
  if @size() > 0 or @first.may_fill(first) or @second.may_fill(second) { return false }
  (@first.edge, @second.edge) = (first, second)
  true
}

pub fn Bridge.push(edit self, first: F64, second: F64) {
  @first.push(first)
  @second.push(second)
}

// Gives up on any open hole. No line will span this point.
pub fn Bridge.finish(edit self) {
  @first.finish()
  @second.finish()
}

// Forgets the samples that are ready, once they've been passed on.
pub fn Bridge.drop_ready(edit self) {
  count = @ready()
  @first.drop_first(count)
  @second.drop_first(count)
}

pub type Channel {
  // The most samples that a hole may have, if it's to be filled.
  pub readonly limit: Size,

  // The latest samples, which haven't been passed on yet.
  pub readonly waiting: List<F64> = [],

  // Whether each of them was filled in.
  pub readonly filled: List<Bool> = [],

  // How many of those are in a hole that may yet be filled.
  pub readonly missing: Size = 0,

  // The sample before the missing ones. If it's unreadable, no line can start from it.
  edge: F64 = F64.nan(),
}

fn Channel.new(limit: Size) -> Channel { Channel { limit } }

fn Channel.push(edit self, sample: F64) {
  if @may_fill(sample) {
    @missing += 1
  } else {
    if is_readable(sample) { @fill(sample) }
    (@edge, @missing) = (sample, 0)
  }

  @waiting.push(sample)
  @filled.push(false)
}

fn Channel.finish(edit self) { (@edge, @missing) = (F64.nan(), 0) }

fn Channel.drop_first(edit self, count: Size) {
  require count <= @waiting.size - @missing

  @waiting.remove_range(0, count)
  @filled.remove_range(0, count)
}

// Whether this sample would start or lengthen a hole that may yet be filled.
fn Channel.may_fill(self, sample: F64) -> Bool {
  @missing < @limit and not is_readable(sample) and is_readable(@edge)
}

// Puts the missing samples on the line from the edge to this one.
fn Channel.fill(edit self, next: F64) {
  start = @waiting.size - @missing
  for index in 0..@missing {
    @waiting[start + index] = along(@edge, next, index + 1, @missing + 1)
    @filled[start + index] = true
  }
}

// The level after some of the equal steps that lead from one sample to another.
fn along(from: F64, to: F64, step: Int, steps: Int) -> F64 {
  // Dividing last keeps a line through round numbers exact, so it can tie with a band's edge.
  level = from + (to - from) * F64(step) / F64(steps)

  // With enough steps, rounding could carry the last ones past the end.
  level.clamp(min(from, to), max(from, to))
}
