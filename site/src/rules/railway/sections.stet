// One line's track, and the work that's under way on it.
part of railway

// How long the gangs take over a line.
pub const work_ticks = 140

// A conversion first closes the line and waits for it to clear, and then relays it. A third rail
// goes in between trains. A rail that's to be taken up waits only for the trains that are running
// on it, and takes no more.
pub type Work =
  | clearing(to: Gauge)
  | relaying(to: Gauge, ticks: Int)
  | adding_rail(gauge: Gauge, ticks: Int)
  | taking_up(gauge: Gauge)

pub Work is Json

pub data Section is Json { track: Track, work: Work? = none }

pub fn Section.is_closed(self) -> Bool { @work is some(:clearing(_) | :relaying(_, _)) }

pub fn Section.is_torn_up(self) -> Bool { @work is some(:relaying(_, _)) }

pub fn Section.is_open_to(self, wheels: Gauge) -> Bool {
  claim result == (@track.fits(wheels) and lets_in(@work, wheels))

  @track.fits(wheels) and not @is_closed() and @work != some(:taking_up(wheels))
}

// The track that a train may set out on, which is just the rails that are open to their own gauge.
pub fn Section.open_track(self) -> Track? {
  is_open = @is_open_to(@track.gauge)
  if @track.third_rail is some(third) and @is_open_to(third) {
    return if is_open { @track } else { Track { gauge: third } }
  }

  if is_open { Track { gauge: @track.gauge } } else { none }
}

// What the line will become, once any work on it is done.
pub fn Section.finished_track(self) -> Track {
  claim result == @intended()

  match @work {
    none => @track
    some(:clearing(gauge) | :relaying(gauge, _)) => Track { gauge }
    some(:adding_rail(gauge, _)) => Track { ..@track, third_rail: gauge }
    some(:taking_up(gauge)) => @track.without(gauge)
  }
}

fn Section.finish_work(edit self) { self = Section { track: @finished_track() } }

// ## What the claims go by

// These two say again what `is_open_to` and `finished_track` work out. They're kept apart from that
// code on purpose, so that one slip can't change both.

// Whether the work on a line, if there is any, lets a train with these wheels enter it.
pub spec fn lets_in(work: Work?, wheels: Gauge) -> Bool {
  match work {
    none | some(:adding_rail(_, _)) => true
    some(:taking_up(gauge)) => gauge != wheels
    some(:clearing(_) | :relaying(_, _)) => false
  }
}

// The track that a line will have when its gang has finished.
pub spec fn Section.intended(self) -> Track {
  match @work {
    none => @track
    some(:clearing(gauge) | :relaying(gauge, _)) => Track { gauge, third_rail: none }
    some(:adding_rail(gauge, _)) => Track { gauge: @track.gauge, third_rail: gauge }
    some(:taking_up(gauge)) => @track.without(gauge)
  }
}
