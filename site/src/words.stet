// How figures and findings are put to the trainee.
import ./rules/board { Board }
import ./rules/clashes { Clash }
import ./rules/point { in_mm }

pub fn length(nanometers: Int) -> Text { "{in_mm(nanometers).to_fixed(2)} mm" }

pub fn time(picoseconds: F64) -> Text { "{picoseconds.to_fixed(1)} ps" }

// A sentence for each pair of things that clash, however many segments are involved.
pub fn clash_sentences(found: [Clash], board: Board) -> List<Text> {
  var sentences = List<Text>()
  for clash in found {
    name = board.traces[clash.trace].name
    sentence = match clash.obstacle {
      :part(index) => "{name} is too close to {board.parts[index].name}."
      :trace(index) => {
        (first, second) = (min(index, clash.trace), max(index, clash.trace))
        "{board.traces[first].name} is too close to {board.traces[second].name}."
      }
      :itself => "{name} doubles back too close to itself."
    }

    if not sentences.has(sentence) { sentences.push(sentence) }
  }

  sentences
}
