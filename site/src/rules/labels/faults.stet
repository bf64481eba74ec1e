// What can be wrong with a label's place. Each fault has a penalty, which is how many marks further
// from its end a label would go to avoid it. So the smallest gives way first.
import ./boxes { Box, across, down }
import ./scene { End, Label, Scene }

pub table Fault  | penalty: F64 {
  turned         | 0.5
  under_a_handle | 3.0
  in_its_way     | 3.0   // It's straight ahead of its end, where the trace leaves.
  through_an_end | 10.0  // Its line passes over another end.
  over_a_route   | 20.0
  tangled        | 100.0  // Its line and another cross, or one runs behind the other's label.
  out_of_order   | 10_000.0
  hiding         | 1_000_000.0  // It's on another label, or on an end.
}

// A label would go this many marks further to be behind its end and not beside it, and as many
// again to be beside it and not ahead.
const pull_behind = 2.0

// The cosine of about 11 degrees. A label that's within that of its trace's heading is in its way.
const straight_ahead = 0.98

// The penalty for where a label is from its own end. It's best to be near, and behind.
pub fn for_position(scene: Scene, end: End, box: Box) -> F64 {
  way = box.nearest_to(end.place) - end.place
  ahead = (box.middle - end.place).unit().dot(end.heading)
  way.length() / scene.mark + pull_behind * ahead + penalty_if(ahead > straight_ahead, :in_its_way)
}

// The penalty for what a name runs into, among those that are already placed.
pub fn for_name(scene: Scene, names: [Label], name: Label) -> F64 {
  crowded = crowding(scene, names, name)
  if crowded == Fault.hiding { return Fault.hiding.penalty }
  covering = if scene.has_route_under(name.box) {
    Fault.over_a_route.penalty
  } else {
    penalty_if(scene.has_handle_over(name.box), :under_a_handle)
  }

  is_out_of_order = names.any(other => are_swapped(scene, name, other))
  (crowded?.penalty else 0.0) + penalty_if(is_out_of_order, :out_of_order) + covering
}

// The same for a tag, which has no order to keep, and may lie over a route.
pub fn for_tag(scene: Scene, labels: [Label], tag: Label) -> F64 {
  (crowding(scene, labels, tag)?.penalty else 0.0)
    + penalty_if(scene.has_handle_over(tag.box), :under_a_handle)
}

fn penalty_if(has_fault: Bool, fault: Fault) -> F64 {
  if has_fault { fault.penalty } else { 0.0 }
}

// The worst way in which a label or its line runs into an end or another label, if it does.
pub fn crowding(scene: Scene, others: [Label], label: Label) -> Fault? {
  if scene.has_end_under(label.box) or others.any(other => other.box.overlaps(label.box)) {
    return :hiding
  }

  if others.any(other => are_tangled(label, other)) { return :tangled }
  if label.line is some(line) and scene.has_end_on(line) { :through_an_end } else { none }
}

fn are_tangled(a: Label, b: Label) -> Bool {
  (a.line is some(line) and line.enters(b.box))
    or (b.line is some(line) and line.enters(a.box))
    or (a.line is some(one) and b.line is some(other) and one.crosses(other))
}

// Two names that are side by side, but for rounding, aren't in order.
const rounding = 1e-9

// Their pads are in a row or a column, and they aren't in that order.
fn are_swapped(scene: Scene, a: Label, b: Label) -> Bool {
  (first, second) = (scene.ends[a.end].pad, scene.ends[b.end].pad)
  [across, down].any(along => {
    first.is_in_line_with(second, along)
      and (second.middle - first.middle).dot(along) * (b.box.middle - a.box.middle).dot(along)
        <= rounding
  })
}
