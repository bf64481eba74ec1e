// What a layout comes to: a verdict on the board, and a list of what's wrong with it.
import ./board { Board }
import ./clashes { Clash }
import ./copper
import ./layout { Layout }
import ./timing { Timing }

pub table Verdict | heading: Str {
  too_close       | "The routes break the clearance"
  apart           | "The signals arrive apart"
  together        | "The signals arrive together"
}

// `missing` is in nanometers.
pub type Finding = too_close(sentence: Text) | short(name: Text, missing: Int) | all_well

pub type Review { layout: Layout, pub readonly timing: Timing, pub readonly clashes: List<Clash> }
  // The figures and the clashes are those of one and the same layout.
  claim identical(@timing, timing.measure(@layout))
  claim identical(@clashes, clashes.find(@layout.board, @layout.limits))
  claim if @clashes.is_empty() { clashes.are_routes_clear(@layout.board, @layout.limits) }
  claim if @clashes.is_empty() {
    clashes.do_routes_leave_their_pads(@layout.board, @layout.limits)
  }
  claim if @clashes.is_empty() { clashes.are_pads_apart(@layout.board, @layout.limits) }
  // Meanders never break the clearance. If no clash is found, then none of the copper does.
  claim copper.is_added_copper_clear(@layout, @timing.paths())
  claim if @clashes.is_empty() { copper.is_all_copper_clear(@layout, @timing.paths()) }

pub fn Review.new(layout: Layout) -> Review {
  claim identical(result.layout, layout)

  measured = timing.measure(layout)
  proof copper.finished_copper_is_clear(layout, measured.paths())
  Review { layout, timing: measured, clashes: clashes.find(layout.board, layout.limits) }
}

pub fn Review.verdict(self) -> Verdict {
  spec is_in_time = every reading in @timing.readings { @timing.is_within_tolerance(reading) }
  claim (result == :too_close) == not @clashes.is_empty()
  claim (result == :together) == (@clashes.is_empty() and is_in_time)

  // A board never passes while a route, or any of the finished copper, is too close to something.
  claim if result == :together { clashes.are_routes_clear(@layout.board, @layout.limits) }
  claim if result == :together { copper.is_all_copper_clear(@layout, @timing.paths()) }

  // Nor while two traces' pads are too close, or a route comes back to its own.
  claim if result == :together { clashes.are_pads_apart(@layout.board, @layout.limits) }
  claim if result == :together {
    clashes.do_routes_leave_their_pads(@layout.board, @layout.limits)
  }

  if not @clashes.is_empty() { return :too_close }
  if @timing.are_all_in_time() { :together } else { :apart }
}

pub fn Review.findings(self) -> List<Finding> {
  // Every clash is told of, and every short trace with its missing length, even if it's in time.
  claim every clash in @clashes { result.has(:too_close(clash.sentence(@layout.board))) }
  claim every reading in @timing.readings {
    if @timing.is_short(reading) { result.has(:short(reading.name, reading.missing)) }
  }

  // Nothing else is, and all is only said to be well if there's nothing to tell.
  claim not result.is_empty()
  claim every finding in result {
    match finding {
      :too_close(sentence) => any clash in @clashes { clash.sentence(@layout.board) == sentence }
      :short(name, missing) => any reading in @timing.readings {
        @timing.is_short(reading) and reading.name == name and reading.missing == missing
      }
      :all_well => result.size == 1
    }
  }

  var found = clash_findings(@clashes, @layout.board)
  found.append(
    @timing.short_readings().map(reading => Finding.short(reading.name, reading.missing))
  )
  if found.is_empty() { [:all_well] } else { found }
}

// There's one for each pair of things that clash, however many segments are involved.
fn clash_findings(found: [Clash], board: Board) -> List<Finding> {
  claim every clash in found { result.has(:too_close(clash.sentence(board))) }
  claim every finding in result {
    any clash in found { finding == :too_close(clash.sentence(board)) }
  }

  var findings = List<Finding>(), told = Set<Text>()
  for clash in found {
    sentence = clash.sentence(board)
    if told.has(sentence) { continue }
    told.add(sentence)
    findings.push(:too_close(sentence))
  }

  findings
}
