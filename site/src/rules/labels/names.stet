// Places a name at each end of her own board's traces, one group of ends after another.
import ../board { Board }
import ../limits { Limits }
import ../point { Vector }
import ./boxes { Line, down }
import ./faults { Fault }
import ./groups
import ./places
import ./scene { Label, Scene }
import ./stacks

// A stack has to be better by this much, so that rounding doesn't choose it.
const least_gain = 0.01

// Once they're all placed, the labels are in the order of the scene's ends.
pub type Names {
  pub readonly scene: Frozen<Scene>,
  pub readonly labels: List<Label> = [],
  penalty: F64 = 0.0,
}

// If many long names don't fit a small frame in order, they're all made a little smaller.
pub fn Names.new(board: Board, limits: Limits, window: Vector, mark: F64) -> Names {
  disorder = Fault.out_of_order.penalty
  var best = placed_in(Scene(board, limits, window, mark))
  for share in [0.9, 0.8, 0.7] {
    if best.penalty < disorder { break }

    // It's only worth shrinking them to mend that fault or a worse one, and not for lesser gains.
    smaller = placed_in(Scene(board, limits, window, mark * share))
    if smaller.penalty < best.penalty - disorder / 2.0 { best = smaller }
  }

  best
}

// The name at the end where a trace's signal arrives.
pub fn Names.at_far_end(self, trace: Size) -> read Label { @labels[2 * trace + 1] }

// The largest group has the first choice of room.
fn placed_in(take scene: Scene) -> Names {
  var names = Names { scene: Frozen.of(scene) }
  for group in groups.of_neighbors(names.scene) { names.add_group(group) }
  names.labels.sort_by(name => name.end)
  names
}

// Names go in one stack, unless they're better off in a stack for each row and column, or apart.
fn Names.add_group(edit self, group: [Size]) {
  if group is [only] { return @add_alone(only) }
  along = groups.direction(@scene, group)
  in_order = group.sorted_by(i => point.mm(@scene.ends[i].pad.middle.dot(along)))

  var split = copy self
  parts = groups.rows_and_columns(@scene, in_order)
  if parts.size == 1 {
    for end in in_order { split.add_alone(end) }
  } else {
    for part in parts { split.add_group(part) }
  }

  self = @with_stack(in_order, along, to_beat: split.penalty) else split
}

fn Names.add_alone(edit self, end: Size) {
  placed =
    places.best(@scene, end, @scene.ends[end].name, name => faults.for_name(@scene, @labels, name))
  @labels.push(placed.label)
  @penalty += placed.penalty
}

// The best stack of these ends' names, if any is good enough. In a row, they may be turned.
fn Names.with_stack(self, group: [Size], along: Vector, to_beat: F64) -> Names? {
  ends = group.map(i => @scene.ends[i])
  var best: Names? = none, least = to_beat - least_gain
  for is_turned in [false, true] {
    if is_turned and along == down { break }
    halves = ends.map(end => @scene.half_size(end.name, is_turned))
    for stack in stacks.beside(ends.map(end => end.margin), halves, along, @scene.area) {
      // The gap that lets a stack's lines fan out isn't held against it.
      var tried = copy self
      for i, box in stack.boxes {
        tried.penalty += faults.for_position(@scene, ends[i], box) - stack.lead / @scene.mark
        if is_turned { tried.penalty += Fault.turned.penalty }
      }

      for i, box in stack.boxes {
        if tried.penalty >= least { break }
        line = Line { from: ends[i].place, to: box.middle - stack.out * box.reach(stack.out) }
        name = Label { end: group[i], text: ends[i].name, box, line, is_turned, out: stack.out }
        tried.penalty += faults.for_name(@scene, tried.labels, name)
        tried.labels.push(name)
      }

      if tried.penalty < least { (least, best) = (tried.penalty, tried) }
    }
  }

  best
}
