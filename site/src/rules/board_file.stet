// A board as a plain text file. README.md gives the format.
import ./board { Bend, Board, Extent, Part, PartKind, SideLength, Trace }
import ./limits { Limits, Setting, Thousandths }
import ./point { Point, at, in_mm, mm }
import ./shape { Shape }
import ./svg

const fewest_traces = 2
const most_traces = 16
const most_bends = 100
const most_parts = 300
const longest_task = 120
const longest_name = 12
const least_size = 0.1

// `limits` has only those that the file gives, and they're all in range.
pub data BoardFile { board: Board, task: Text, limits: List<(Setting, F64)> }

// Lines count from 1.
pub data Refusal { reason: Text, line: Size? = none }

pub fn Refusal.sentence(self) -> Text {
  if @line is some(line) { "Line {line}: {@reason}" } else { @reason }
}

pub table limit_name(setting: Setting) -> Str {
  :clearance   => "clearance"
  :fold_gap    => "fold-spacing"
  :fold_height => "highest-fold"
  :trace_width => "trace-width"
  :tolerance   => "tolerance"
  :delay       => "delay"
}

// A part as its line gives it, in millimeters. A pad has its trace's name.
data PartLine { line: Size, kind: PartKind, name: Text, middle: (F64, F64), size: (F64, F64) }
data TraceLine { line: Size, trace: Trace }

// The lines that have been read. Each is right by itself, but they may not agree.
data Draft {
  extent: Extent? = none,
  task: Text? = none,
  parts: List<PartLine> = [],
  traces: List<TraceLine> = [],
  limits: List<(Setting, F64)> = [],
}

// The text for a board, with its routes as they're drawn by hand and all six limits.
pub fn save(board: Board, task: Str, limits: Limits) -> Text {
  claim fails == any trace in board.traces { trace.bends.size > 100 }

  for trace in board.traces {
    if trace.bends.size > most_bends { fail too_many_bends(trace.name) }
  }

  BoardFile { board, task, limits: Setting.all.map(it => (it, limits.get(it))) }.write()
}

pub fn BoardFile.write(self) -> Text {
  var text = "board {numbers([@board.extent.width, @board.extent.height])}\n"
  if not @task.is_empty() { text.add("task {@task}\n") }
  for (setting, number) in @limits { text.add("limit {limit_name(setting)} {number}\n") }
  for part in @board.parts { text.add(part_line(part, @board)) }
  for trace in @board.traces {
    places = trace.corners().map(corner => "{svg.number(corner.x)},{svg.number(corner.y)}")
    text.add("trace {trace.name} {places.join(" ")}\n")
  }

  text
}

fn part_line(part: Part, board: Board) -> Text {
  Shape { low, high, radius, .. } = part.shape
  name = if part.trace is some(index) { board.traces[index].name } else { part.name }
  middle = numbers([(low.x + high.x) / 2, (low.y + high.y) / 2])
  match part.kind {
    :edge => ""
    :via | :hole => "{part.kind.name} {middle} {svg.number(2 * radius)}\n"
    else => "{part.kind.name} {name} {middle} {numbers([high.x - low.x, high.y - low.y])}\n"
  }
}

fn numbers(nanometers: [Int]) -> Text { nanometers.map(svg.number).join(" ") }

// The limits that she has once the file is open.
pub fn BoardFile.applied_to(self, take limits: Limits) -> Limits {
  for (setting, number) in @limits {
    limits = limits.changed(setting, to: number) else panic("a file's limits are in range")
  }

  limits
}

pub fn read(text: Str) -> BoardFile {
  claim if succeeds { is_sound(result.board) }

  var draft = Draft {}, line = 0
  for whole in text.split('\n') {
    line += 1
    item = whole.trim()
    if item.is_empty() or item.starts_with("#") { continue }
    draft.add(item, line) catch refusal { fail Refusal { ..refusal, line } }
  }

  BoardFile { board: draft.board(), task: draft.task else "", limits: draft.limits }
}

fn Draft.add(edit self, item: Str, line: Size) {
  words = first_words(item)
  match words[0] {
    "board" => @set_extent(words)
    "task" => @set_task(item["task".size..].trim())
    "trace" => @add_trace(words, line)
    "limit" => @add_limit(words)
    else => @add_part(words, line)
  }
}

// A line may be of any length, so this stops at one word more than the longest item has.
fn first_words(item: Str) -> List<Str> {
  var words = List<Str>()
  for word in item.words() {
    words.push(word)
    if words.size > most_bends + 4 { break }
  }

  words
}

fn Draft.set_extent(edit self, words: [Str]) {
  [_, width, height] = words else fail misshapen("board WIDTH HEIGHT")
  if @extent is not none { fail Refusal { reason: "The board's size is given twice." } }
  @extent = Extent { width: read_side(width), height: read_side(height) }
}

fn Draft.set_task(edit self, text: Str) {
  if text.is_empty() { fail misshapen("task TEXT") }
  if @task is not none { fail Refusal { reason: "The task is given twice." } }
  if text.char_count() > longest_task {
    fail Refusal { reason: "A task has {longest_task} characters at most." }
  }

  @task = text
}

fn Draft.add_trace(edit self, words: [Str], line: Size) {
  if words.size < 4 { fail misshapen("trace NAME X,Y X,Y …") }
  name = read_name(words[1])
  if words.size - 4 > most_bends { fail too_many_bends(name) }
  if @traces.any(other => other.trace.name == name) {
    fail Refusal { reason: "There's already a trace called {name}." }
  }

  if @traces.size == most_traces {
    fail Refusal { reason: "A board has {most_traces} traces at most." }
  }

  corners = words[2..].map(read_corner)
  last = corners.size - 1
  @traces.push(TraceLine { line, trace: Trace(name, corners[0], corners[1..last], corners[last]) })
}

fn Draft.add_limit(edit self, words: [Str]) {
  [_, name, word] = words else fail misshapen("limit NAME NUMBER")
  setting = Setting.all.first_where(it => limit_name(it) == name) else {
    names = Setting.all.map(it => limit_name(it)).join(", ")
    fail Refusal { reason: "{quoted(name)} isn't one of the limits, which are {names}." }
  }

  if @limits.any(given => given.0 == setting) { fail Refusal { reason: "{name} is given twice." } }
  number = read_number(word)
  if Limits {}.changed(setting, to: number) is none {
    fail Refusal { reason: "{name} must be from {setting.least} to {setting.most} {setting.unit}." }
  }

  @limits.push((setting, number))
}

fn Draft.add_part(edit self, words: [Str], line: Size) {
  @parts.push(match PartKind.from_name(words[0]) {
    none | some(:edge) => fail Refusal { reason: "{quoted(words[0])} isn't a kind of item." }
    some(:via) => read_disc(words, :via, "a via", line)
    some(:hole) => read_disc(words, :hole, "a mounting hole", line)
    some(kind) => read_block(words, kind, line)
  })

  if @parts.size > most_parts {
    fail Refusal { reason: "A board has {most_parts} parts at most, counting pads." }
  }
}

fn read_disc(words: [Str], kind: PartKind, name: Str, line: Size) -> PartLine {
  [_, x, y, diameter] = words else fail misshapen("{kind.name} X Y DIAMETER")
  middle = (read_length(x), read_length(y))
  across = read_size(diameter)
  PartLine { line, kind, name, middle, size: (across, across) }
}

fn read_block(words: [Str], kind: PartKind, line: Size) -> PartLine {
  [_, name, x, y, width, height] = words else fail misshapen(
    "{kind.name} {if kind == :pad { "TRACE" } else { "NAME" }} X Y WIDTH HEIGHT"
  )

  PartLine {
    line,
    kind,
    name: read_name(name),
    middle: (read_length(x), read_length(y)),
    size: (read_size(width), read_size(height)),
  }
}

fn read_name(word: Str) -> Text {
  is_name = word.size <= longest_name
    and word[0] is 'a'..='z' | 'A'..='Z'
    and word.bytes.all(c => c is 'a'..='z' | 'A'..='Z' | '0'..='9' | '_' | '+' | '-')
  if is_name { return word }
  fail Refusal {
    reason: "{quoted(word)} isn't a name. That's a letter, and up to {longest_name - 1} more of A–Z, a–z, 0–9, _, + and -.",
  }
}

fn read_number(word: Str) -> F64 {
  is_plain = word.bytes.all(c => c.is_digit() or c is '.' | '-' | '+')
  if is_plain and (word.cut('.').1 else "").size > 3 {
    fail Refusal { reason: "{quoted(word)} has more than three decimals." }
  }

  if is_plain and Thousandths.read(word) is some(number) { return F64(number.units) / 1000.0 }
  fail Refusal { reason: "{quoted(word)} isn't a number that a board can have." }
}

// One that the largest board has room for. The board's own size may be on a later line.
fn read_length(word: Str) -> F64 {
  length = read_number(word)
  if 0.0 <= length <= in_mm(board.longest_side) { return length }
  fail Refusal { reason: "{length} mm isn't within the board." }
}

fn read_size(word: Str) -> F64 {
  if read_number(word) < least_size { fail Refusal { reason: "No size is under {least_size} mm." } }
  read_length(word)
}

fn read_side(word: Str) -> SideLength {
  (side, least, most) = (read_number(word), in_mm(board.shortest_side), in_mm(board.longest_side))
  if least <= side <= most { return mm(side) }
  fail Refusal { reason: "Each side of a board is {least} to {most} mm." }
}

fn read_corner(word: Str) -> Bend {
  (x, some(y)) = word.cut(',')
    else fail Refusal { reason: "{quoted(word)} should be a place, as X,Y with no space." }

  at(read_length(x), read_length(y))
}

fn misshapen(form: Str) -> Refusal { Refusal { reason: "It should read “{form}”." } }

fn too_many_bends(name: Str) -> Refusal {
  Refusal { reason: "{name} has over {most_bends} bends, which is more than a file can hold." }
}

fn quoted(word: Str) -> Text {
  start = word.first_bytes(24)
  if start == word { "“{word}”" } else { "“{start}…”" }
}

// There are traces to match, and each stays on the board and runs from one of its pads to the
// other.
spec fn is_sound(board: Board) -> Bool {
  board.traces.size >= 2 and every index in 0..board.traces.size { is_joined_up(board, index) }
}

spec fn is_joined_up(board: Board, index: Size) -> Bool {
  require index < board.traces.size

  (trace, pads) = (board.traces[index], board.pads_of(index))
  pads.size == 2
    and (every corner in trace.corners() { board.extent.holds(corner) })
    and any start in 0..2 {
      pads[start].has_in_box(trace.from) and pads[1 - start].has_in_box(trace.to)
    }
}

// Checks that the lines agree with each other, and puts them together.
fn Draft.board(self) -> Board {
  claim if succeeds { is_sound(result) }

  extent = @extent
    else fail Refusal { reason: "The board's size is missing. Give it as “board WIDTH HEIGHT”." }

  var board = Board.empty(extent)
  board.traces = @traces.map(given => given.trace)
  for part in @parts {
    place(part, edit board) catch refusal { fail Refusal { ..refusal, line: part.line } }
  }

  for index, given in @traces {
    check_trace(board, index) catch refusal { fail Refusal { ..refusal, line: given.line } }
  }

  if @traces.size < fewest_traces {
    fail Refusal { reason: "A board needs {fewest_traces} traces at least." }
  }

  board
}

fn place(part: PartLine, edit board: Board) {
  match part.kind {
    :via | :hole => board.add_disc(part.name, part.kind, part.middle, part.size.0 / 2.0)
    :pad => place_pad(part, edit board)
    else => board.add_block(part.name, part.kind, part.middle, part.size)
  }

  Shape { low, high, radius, .. } = board.parts[board.parts.size - 1].shape
  is_within = board.extent.holds(Point { x: low.x - radius, y: low.y - radius })
    and board.extent.holds(Point { x: high.x + radius, y: high.y + radius })
  if not is_within {
    fail Refusal { reason: "This {part.kind.name} isn't all within the board." }
  }
}

fn place_pad(pad: PartLine, edit board: Board) {
  trace = board.traces.find_where(it => it.name == pad.name)
    else fail Refusal { reason: "There's no trace called {pad.name}." }

  board.add_block("{pad.name}'s pad", :pad, pad.middle, pad.size, trace: trace)
  pads = board.pads_of(trace)
  if pads.size > 2 { fail Refusal { reason: "{pad.name} already has two pads." } }
  if pads is [first, second] and do_boxes_touch(first, second) {
    fail Refusal { reason: "{pad.name}'s two pads touch." }
  }
}

fn do_boxes_touch(a: Shape, b: Shape) -> Bool {
  a.low.x <= b.high.x and b.low.x <= a.high.x and a.low.y <= b.high.y and b.low.y <= a.high.y
}

fn check_trace(board: Board, index: Size) {
  require index < board.traces.size
  claim succeeds == is_joined_up(board, index)

  trace = board.traces[index]
  if not trace.corners().all(corner => board.extent.holds(corner)) {
    fail Refusal { reason: "{trace.name} isn't all within the board." }
  }

  pads = board.pads_of(index)
  [first, second] = pads
    else fail Refusal { reason: "{trace.name} needs two pads, and has {pads.size}." }

  if first.has_in_box(trace.from) and second.has_in_box(trace.to) { return }
  if second.has_in_box(trace.from) and first.has_in_box(trace.to) { return }
  fail Refusal { reason: "{trace.name} must have one end in each of its pads." }
}
