// What's on the workbench, and everything that follows from it.
import ./rules/clashes
import ./rules/exercises { Exercise }
import ./rules/limits { Limits }
import ./rules/timing
import ./rules/tuner

pub var exercise = Exercise.memory_bus
pub var limits = Limits {}

pub live board = @exercise.board()
pub live layout = tuner.tune(@board, @limits)
pub live measured = timing.measure(@layout)
pub live found_clashes = clashes.find(@board, @limits)

pub fn choose(exercise: Exercise) { @exercise = exercise }
