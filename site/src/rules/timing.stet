// Measures the finished traces, and says how far apart their signals arrive.
import ./layout { Layout }
import ./limits { Limits }
import ./path { Path }
import ./point { in_mm, mm }

// Lengths are shown to a hundredth of a millimeter, so anything less than this would show as zero.
const too_small_to_show = mm(0.005)

// Lengths are in nanometers.
pub data Reading {
  name: Text,
  path: Path,
  // The length as it was drawn, before any meanders.
  routed: Int,
  length: Int,
  folds: Size,
  // How much shorter it is than the longest trace.
  missing: Int,
}

pub type Timing { pub readonly readings: List<Reading>, pub readonly limits: Limits }
  // With its missing length, each trace would be exactly as long as the longest.
  claim every reading in @readings {
    reading.length == reading.path.length()
      and (every other in @readings { other.length <= reading.length + reading.missing })
      and (any other in @readings { other.length == reading.length + reading.missing })
  }

pub fn measure(layout: Layout) -> Timing {
  claim result.readings.size == layout.board.traces.size and result.limits == layout.limits

  claim every index, reading in result.readings {
    identical(reading.path, layout.path(index))
      and layout.is_followed(index, layout.straightened[index].stretch_count(), reading.path.pieces)
      and reading.name == layout.board.traces[index].name
      and reading.folds == layout.folds.count(fold => fold.slot.trace == index)
  }

  var readings = List.filled_by(layout.board.traces.size, index => read(layout, index))
  longest = readings.map(reading => reading.length).max() else 0
  for edit reading in readings { reading.missing = longest - reading.length }
  Timing { readings, limits: layout.limits }
}

fn read(layout: Layout, index: Size) -> Reading {
  claim identical(result.path, layout.path(index)) and result.length == result.path.length()
  claim layout.is_followed(index, layout.straightened[index].stretch_count(), result.path.pieces)
  claim result.name == layout.board.traces[index].name
  claim result.folds == layout.folds.count(fold => fold.slot.trace == index)

  (trace, path) = (layout.board.traces[index], layout.path(index))
  folds = layout.folds.count(fold => fold.slot.trace == index)
  Reading {
    name: trace.name,
    routed: trace.length(),
    length: path.length(),
    folds,
    missing: 0,
    path,
  }
}

pub fn Reading.added(self) -> Int { max(@length - @routed, 0) }

pub fn Reading.has_caught_up(self) -> Bool { @missing < too_small_to_show }

// Some trace is at least 0.005 mm longer than this one.
pub spec fn Timing.is_short(self, reading: Reading) -> Bool {
  any other in @readings { other.length - reading.length >= 5_000 }
}

// No signal arrives more than the tolerance after this one. The delay is per million nanometers.
pub spec fn Timing.is_within_tolerance(self, reading: Reading) -> Bool {
  every other in @readings {
    (other.length - reading.length) * @limits.delay.units <= @limits.tolerance.units * 1_000_000
  }
}

pub proof fn catching_up_is_not_being_short(timing: Timing) {
  claim every reading in timing.readings { reading.has_caught_up() == not timing.is_short(reading) }
}

pub fn Timing.short_readings(self) -> List<Reading> {
  claim identical(result, @readings.filter(reading => @is_short(reading)))

  @readings.filter(reading => not reading.has_caught_up())
}

pub spec fn Timing.paths(self) -> [Path] { @readings.map(reading => reading.path) }

pub fn Timing.longest(self) -> Int { @readings.map(reading => reading.length).max() else 0 }

// How long a signal takes to go this far.
pub fn Timing.picoseconds(self, nanometers: Int) -> F64 { in_mm(nanometers) * @limits.get(:delay) }

// Whether its signal arrives within the tolerance of the last one.
pub fn Timing.is_in_time(self, reading: Reading) -> Bool {
  claim every own in @readings {
    if identical(own, reading) { result == @is_within_tolerance(reading) }
  }

  reading.missing * @limits.delay.units <= @limits.tolerance.units * point.nanometers_per_mm
}

pub fn Timing.are_all_in_time(self) -> Bool {
  claim result == every reading in @readings { @is_within_tolerance(reading) }

  @readings.all(reading => @is_in_time(reading))
}

// The time between the first signal's arrival and the last one's, in picoseconds.
pub fn Timing.skew(self) -> F64 {
  @picoseconds(@readings.map(reading => reading.missing).max() else 0)
}

// The same, if there were no meanders.
pub fn Timing.routed_skew(self) -> F64 {
  lengths = @readings.map(reading => reading.routed)
  @picoseconds((lengths.max() else 0) - (lengths.min() else 0))
}

// The position of the trace that the others have to catch up with.
pub fn Timing.pace_setter(self) -> Size? {
  longest = try @readings.map(reading => reading.routed).max()
  @readings.find_where(reading => reading.routed == longest)
}
