// Keeps the meanders up with the board that's shown. A file can ask for minutes of searching, and
// would again after a reload, so a slow search is left to a worker.
import worker
import ./bench
import ./rules/design { Original }
import ./rules/effort { Cost }
import ./rules/layout { Layout }
import ./rules/limits { Limits }
import ./rules/review { Review }
import ./rules/tuner

// Where the meanders stand for the board and the limits that are shown.
type Status =
  | switched_off
  | found_at_once(Layout)
  // The page shows the bare routes meanwhile.
  | waiting_for_worker
  | found_by_worker(Layout)

// What the page has learned of a board's searches at some limits, however it's rerouted.
type Speed = untried | quick | slow
data Lesson { original: Original, limits: Limits, speed: Speed }

pub var has_meanders = true

// The worker's latest answer. It's kept after a change, since Undo may bring its board back.
var answer: Layout? = none
var lesson: Lesson? = none

live status = find_status()
pub live is_waiting = @status is :waiting_for_worker
pub live is_left_to_worker = @status is :waiting_for_worker | :found_by_worker(_)

pub live layout = match @status {
  :found_at_once(found) | :found_by_worker(found) => found
  :switched_off | :waiting_for_worker => Layout(bench.board, bench.limits)
}

pub live reviewed = Review(@layout)
pub live measured = @reviewed.timing
pub live found_clashes = @reviewed.clashes

pub fn set_meanders(is_on: Bool) { @has_meanders = is_on }

fn find_status() -> Status {
  if not @has_meanders { return :switched_off }
  if not bench.is_own {
    return :found_at_once(tuner.tune(bench.board, bench.limits).layout)
  }

  if @answer is some(found) and found.board == bench.board and found.limits == bench.limits {
    return :found_by_worker(found)
  }

  match known_speed() {
    :untried => try_at_once(effort.first_try)
    :quick => try_at_once(effort.quick)
    // It isn't tried again at each step of a drag, but only once the worker finds it quick.
    :slow => :waiting_for_worker
  }
}

fn try_at_once(budget: Cost) -> Status {
  tuned = tuner.tune_within(bench.board, bench.limits, budget) catch _ {
    return :waiting_for_worker
  }

  :found_at_once(tuned.layout)
}

fn known_speed() -> Speed {
  known = @lesson else return :untried
  if known.original == bench.original and known.limits == bench.limits {
    known.speed
  } else {
    :untried
  }
}

fn learn(speed: Speed) {
  @lesson = Lesson { original: bench.original, limits: bench.limits, speed }
}

task learn_from_waiting {
  run while @is_waiting
  restart on bench.original, bench.limits

  learn(:slow)
}

task ask_worker {
  run while @is_waiting
  restart on bench.board, bench.limits

  // A drag would otherwise start a worker at every step.
  await sleep(150ms)
  (board, limits) = (bench.board, bench.limits)
  loop {
    if await worker.run(() => tuner.tune(board, limits)) is some(tuned) {
      @answer = tuned.layout
      learn(if effort.is_quick(tuned.cost) { :quick } else { :slow })
      return
    }

    // The worker's script couldn't be loaded.
    await sleep(2s)
  }
}
