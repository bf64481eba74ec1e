// What's on the workbench, and everything that follows from it.
import ./rules/clashes
import ./rules/exercises { Exercise }
import ./rules/limits { Limits, Setting }
import ./rules/timing
import ./rules/tuner

pub var exercise = Exercise.memory_bus
pub var limits = Limits {}

pub live board = @exercise.board()
pub live layout = tuner.tune(@board, @limits)
pub live measured = timing.measure(@layout)
pub live found_clashes = clashes.find(@board, @limits)

pub fn choose(exercise: Exercise) { @exercise = exercise }

// Returns false, and changes nothing, if the number is out of range.
pub fn set_limit(setting: Setting, number: F64) -> Bool {
  @limits = @limits.changed(setting, to: number) else return false
  true
}

pub fn reset_limits() { @limits = Limits {} }
