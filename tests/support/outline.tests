// Writes events out as text, so that a test can give all that it expects in a few lines.

import cycles { Cycle, Event, Meter, Settings }

pub fn describe(event: Event) -> Text {
  match event {
    :cycle(cycle) => {
      pace = if cycle.pace is some(seconds) { " at {seconds}" } else { "" }
      "cycle {cycle.start.time} to {cycle.end.time}{pace}"
    }
    :gap(gap) => "{gap.reason.name} {gap.start.time} to {gap.end.time}"
    :lost(time) => "lost at {time}"
  }
}

// All that a new meter reports of these samples.
pub fn events_of(samples: [F64], settings: Settings) -> List<Event> {
  var meter = Meter(settings)
  reported = meter.push(samples)
  reported + meter.finish()
}

pub fn outline(samples: [F64], settings: Settings) -> List<Text> {
  events_of(samples, settings).map(describe)
}

// The same, with the number of the sample that brought each event.
pub fn arrivals(samples: [F64], settings: Settings) -> List<Text> {
  var meter = Meter(settings), lines = List<Text>()
  for index, sample in samples {
    for event in meter.push([sample]) { lines.push("{index}: {describe(event)}") }
  }

  lines + meter.finish().map(event => "end: {describe(event)}")
}

pub fn cycles_in(reported: [Event]) -> List<Cycle> {
  reported.filter_map(event => if event is :cycle(cycle) { cycle } else { none })
}

pub fn loss_times(reported: [Event]) -> List<F64> {
  reported.filter_map(event => if event is :lost(time) { time } else { none })
}
