// The trainee's own work: which board is open, and the traces that she has rerouted.
import json { Json }
import ./board { Bend, Board, Trace }
import ./exercises { Exercise }

type GivenBend = Bend where exercises.extent.holds(it)

// Only bends are kept, under their trace's name, so no edit can reach a trace's ends or a part.
pub type Routes = Map<Text, List<GivenBend>>

pub data Design { exercise: Exercise = :memory_bus, routes: Routes = Map() }
Design is Json

pub fn Design.board(self) -> Board {
  spec given = @exercise.board()
  claim identical(result.parts, given.parts) and result.traces.size == given.traces.size
  claim every i, trace in result.traces {
    trace.from == given.traces[i].from and trace.to == given.traces[i].to
  }

  var board = @exercise.board()
  for edit trace in board.traces {
    if @routes.get(trace.name) is some(bends) { trace.bends = bends.map(bend => Bend(bend)) }
  }

  board
}

pub fn Design.reroute(edit self, trace: Trace) {
  @routes[trace.name] = trace.bends.map(bend => GivenBend(bend))
}

// Puts the open board's traces back as they were given.
pub fn Design.start_over(edit self) {
  for trace in @exercise.board().traces { _ = @routes.swap_remove(trace.name) }
}

// Takes other routes, and opens a board that they change, so that the change is seen.
pub fn Design.restore(edit self, routes: Routes) {
  var before = copy self, after = Design { routes }
  for exercise in Exercise.all {
    before.exercise = exercise
    after.exercise = exercise
    if before.board() != after.board() { @exercise = exercise }
  }

  @routes = routes
}

test "no two traces share a name, even on different boards" {
  names = Exercise.all.flat_map(exercise => exercise.board().traces.map(trace => trace.name))
  expect Set.of(names).size == names.size
}
