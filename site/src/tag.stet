// The tag on a trace that hasn't caught up. What it says and its colors are the same on any board.
import ./rules/timing { Reading }
import ./tuning
import ./words

pub fn text(reading: Reading) -> Text { "−{words.length(reading.missing)}" }

// Its children are a <rect> and a <text>, which each kind of board places in its own way.
pub view Tag(reading: Reading, children: view(), ...g) {
  <g class="tag" class.in-time={tuning.measured.is_in_time(reading)} ...>children()</g>
}
