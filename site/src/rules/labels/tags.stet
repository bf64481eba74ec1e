// Places the tags that say how short a trace is, in the room that the names have left.
import ./boxes { Box, hair }
import ./faults
import ./names { Names }
import ./places
import ./scene { Label, Scene }

pub data Wanted { trace: Size, text: Text }

// A tag is left out rather than muddle the names, since the table and the findings say the same.
pub fn place(names: Names, wanted: [Wanted]) -> List<Label> {
  var labels = copy names.labels
  for tag in wanted {
    name = names.at_far_end(tag.trace)
    found = after_name(names.scene, labels, name, tag.text)
      else near_end(names.scene, labels, name.end, tag.text)
    if found is some(label) { labels.push(label) }
  }

  labels[names.labels.size..]
}

// Just past a name that's in a stack.
fn after_name(scene: Scene, others: [Label], name: Label, text: Str) -> Label? {
  out = try name.out

  // In a row of names that aren't turned, a tag would reach across several.
  if out.y != 0.0 and not name.is_turned { return none }
  sized = Box { ..name.box, half: scene.half_size(text, name.is_turned) }
  box = Box {
    ..sized,
    middle: sized.middle + out * (name.box.reach(out) + sized.reach(out)) * hair,
  }

  tag = Label { ..name, text, box, line: none }
  if scene.area.holds(box) and faults.crowding(scene, others, tag) is none { tag } else { none }
}

fn near_end(scene: Scene, others: [Label], end: Size, text: Str) -> Label? {
  tag = places.best(scene, end, text, tried => faults.for_tag(scene, others, tried)).label
  if faults.crowding(scene, others, tag) is none { tag } else { none }
}
