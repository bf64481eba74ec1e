// The trainee's own work: which board is open, the traces that she has rerouted, and any board that
// she has opened from a file.
import json { Json }
import ./board { Bend, Board, Trace }
import ./board_file { BoardFile }
import ./exercises { Exercise }

type GivenBend = Bend where exercises.extent.holds(it)

// Only bends are kept, under their trace's name, so no edit can reach a trace's ends or a part.
pub type Routes = Map<Text, List<GivenBend>>

// It has routes of its own, since its traces may have the same names as the given boards'.
pub data OwnBoard {
  // One more than the board that it replaced, so that opening the same file again is a change too.
  number: Int,
  file: Text,
  routes: Map<Text, List<Bend>> = Map(),
}

OwnBoard is Json

fn OwnBoard.is_usable(self) -> Bool {
  extent = (board_file.read(@file) catch _ { return false }).board.extent
  @routes.all((_, bends) => bends.all(bend => extent.holds(bend)))
}

// `exercise` is the given board that was open last.
pub data Design {
  exercise: Exercise = :memory_bus,
  routes: Routes = Map(),
  own: OwnBoard? = none,
  shows_own: Bool = false,
}

Design is Json

// Kept text may have been changed by hand. If her own board is damaged, the rest is still used.
pub fn from_text(text: Str) -> Design? {
  var design = try json.try_decode<Design>(text)
  if design.own is some(own) and not own.is_usable() { design.own = none }
  design
}

// The part of a Design that can be undone.
pub data Work { routes: Routes = Map(), own: OwnBoard? = none }

pub type Choice = given(Exercise) | own(number: Int)

// A board as it was before she moved anything. `name` is for the files that are made from it.
pub data Original { name: Text, task: Text, board: Board }

fn Design.shown_own(self) -> read OwnBoard? {
  if @shows_own { @own } else { none }
}

pub fn Design.choice(self) -> Choice {
  if @shown_own() is some(own) { :own(own.number) } else { :given(@exercise) }
}

pub fn Design.choices(self) -> List<Choice> {
  var all = Exercise.all.map(exercise => Choice.given(exercise))
  if @own is some(own) { all.push(:own(own.number)) }
  all
}

pub fn Choice.title(self) -> Text {
  if self is :given(exercise) { exercise.title } else { "My board" }
}

pub fn Design.choose(edit self, choice: Choice) {
  @shows_own = choice is :own(_)
  if choice is :given(exercise) { @exercise = exercise }
}

pub fn Design.original(self) -> Original {
  own = @shown_own()
    else return Original { name: @exercise.name, task: @exercise.brief, board: @exercise.board() }

  file = board_file.read(own.file) catch _ { panic("only a file that opens is kept") }
  Original { name: "my_board", task: file.task, board: file.board }
}

pub fn Design.board(self) -> Board {
  spec given = @original().board
  claim identical(result.parts, given.parts) and result.extent == given.extent
  claim result.traces.size == given.traces.size
  claim every i, trace in result.traces {
    trace.from == given.traces[i].from and trace.to == given.traces[i].to
  }

  var board = @original().board
  for edit trace in board.traces {
    if @bends_of(trace.name) is some(bends) { trace.bends = bends }
  }

  board
}

fn Design.bends_of(self, trace: Str) -> List<Bend>? {
  if @shown_own() is some(own) { return try own.routes.get(trace) }
  (try @routes.get(trace)).map(bend => Bend(bend))
}

// Changing one kind of board leaves the other kind alone, whatever their traces are called.
spec fn Design.spares_the_rest(self, before: Design) -> Bool {
  if before.choice() is :own(_) {
    identical(@routes, before.routes) and @own?.file == before.own?.file
  } else {
    identical(@own, before.own)
  }
}

pub fn Design.reroute(edit self, trace: Trace) {
  claim @spares_the_rest(old self)

  if @shown_own() is some(own) {
    var routes = copy own.routes
    routes[trace.name] = trace.bends
    @own = OwnBoard { ..own, routes }
  } else {
    @routes[trace.name] = trace.bends.map(bend => GivenBend(bend))
  }
}

// Puts the open board's traces back as they were given.
pub fn Design.start_over(edit self) {
  claim @spares_the_rest(old self)

  if @shown_own() is some(own) {
    @own = OwnBoard { ..own, routes: Map() }
  } else {
    for trace in @exercise.board().traces { _ = @routes.swap_remove(trace.name) }
  }
}

// Shows the file's board, in place of any earlier board of her own.
pub fn Design.open(edit self, file: BoardFile) {
  claim identical(@routes, old @routes) and @choice() is :own(_)

  @own = OwnBoard { number: (@own?.number else 0) + 1, file: file.write() }
  @shows_own = true
}

pub fn Design.work(self) -> Work { Work { routes: @routes, own: @own } }

// Takes other work, and opens a board that it changes, so that the change is seen.
pub fn Design.restore(edit self, work: Work) {
  claim identical(@work(), work)

  var before = Design { ..self, shows_own: false }, after = Design { ..before, routes: work.routes }
  for exercise in Exercise.all {
    before.exercise = exercise
    after.exercise = exercise
    if before.board() != after.board() { @choose(:given(exercise)) }
  }

  if work.own != @own { @shows_own = work.own is not none }
  @routes = work.routes
  @own = work.own
}

test "no two traces share a name, even on different boards" {
  names = Exercise.all.flat_map(exercise => exercise.board().traces.map(trace => trace.name))
  expect Set.of(names).size == names.size
}
