// The signals as an oscilloscope would show them at the receiver. Each steps up as it arrives.
import ./bench
import ./motion
import ./rules/point { mm }
import ./rules/timing { Reading }
import ./tuning
import ./words

const width = 312.0
const row_height = 23.0
const axis_height = 18.0

// The last signal arrives here, and the axis goes back four ticks from it.
const last_arrival = 284.0

// The waves start after the longest name.
live longest_name = tuning.measured.readings.map(reading => reading.name.size).max() else 0
live left = 36.0 + 7.0 * F64(max(@longest_name - 4, 0))
live tick_width = (last_arrival - @left - 8.0) / 4.0

live tolerance = bench.limits.get(:tolerance)
live picoseconds_per_tick = round_step(max(tuning.measured.routed_skew(), @tolerance) / 4.0)
live do_all_times_fit = 6.2 * F64("−{4.0 * @picoseconds_per_tick} ps".char_count()) <= @tick_width
live rows_height = row_height * F64(tuning.measured.readings.size)

// The smallest round number that's at least this large.
fn round_step(least: F64) -> F64 {
  var decade = 1.0
  loop {
    for multiple in [1.0, 2.0, 3.0, 5.0] {
      if multiple * decade >= least { return multiple * decade }
    }

    decade *= 10.0
  }
}

expect [0.1, 2.0, 23.5, 51.0].map(round_step) == [1.0, 2.0, 30.0, 100.0]

fn x_before_last(picoseconds: F64) -> F64 {
  (last_arrival - picoseconds / @picoseconds_per_tick * @tick_width).round_to(1)
}

// Where on the axis a signal has gone this far.
fn x_after(nanometers: Int) -> F64 {
  x_before_last(tuning.measured.picoseconds(tuning.measured.longest() - nanometers))
}

fn wave(arrival: F64) -> Text { "M{@left} 19 H{arrival} V5 H{width}" }

pub view Scope() {
  <svg
    class="scope"
    viewBox="0 0 {width} {@rows_height + axis_height}"
    role="img"
    aria-label="Arrival times. The first signal is {words.time(tuning.measured.skew())} ahead of the last."
  >
    <rect
      class="tolerance"
      x={x_before_last(@tolerance)}
      width={(last_arrival - x_before_last(@tolerance)).round_to(1)}
      height={@rows_height}
    />
    for tick in 0..=4 {
      <Tick
        picoseconds={F64(tick) * @picoseconds_per_tick}
        has_time={@do_all_times_fit or tick % 2 == 0}
      />
    }
    for row, reading in tuning.measured.readings key row { <Wave row={row} reading={reading}/> }
    if motion.traveled is some(traveled) {
      x = x_after(mm(traveled))
      if x >= @left { <line class="now" x1={x} x2={x} y2={@rows_height}/> }
    }
  </svg>
  <p class="key">
    <span class="key-wave">"Arrives"</span>
    <span class="key-ghost">"Without meanders"</span>
    <span class="key-tolerance">"Tolerance"</span>
  </p>
}

view Tick(picoseconds: F64, has_time: Bool) {
  x = x_before_last(picoseconds)

  <line class="tick" x1={x} x2={x} y2={@rows_height + 3.0}/>
  if has_time {
    <text class="time" x={x} y={@rows_height + 15.0}>
      if picoseconds == 0.0 { "last" } else { "−{picoseconds} ps" }
    </text>
  }
}

view Wave(row: Size, reading: Reading) {
  <g data-signal={reading.name} transform="translate(0 {F64(row) * row_height})">
    <text class="name" y="17">{reading.name}</text>
    <path class="ghost" d={wave(x_after(reading.routed))}/>
    <path
      class="wave"
      class.early={not tuning.measured.is_in_time(reading)}
      d={wave(x_after(reading.length))}
    />
  </g>
}
