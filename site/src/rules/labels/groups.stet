// Finds the ends whose names have to be placed together. A group is a list of their positions.
import ../point { Vector }
import ./boxes { across, down }
import ./scene { Scene }

// Ends that are within this many marks of each other are neighbors.
const neighborhood = 8.0

// Ends that are joined by a chain of neighbors. The largest group comes first.
pub fn of_neighbors(scene: Scene) -> List<List<Size>> {
  var found = List<List<Size>>()
  for index, end in scene.ends {
    var joined: List<Size> = [index], others = List<List<Size>>()
    for group in take found {
      if group.any(i => (scene.ends[i].place - end.place).length() < neighborhood * scene.mark) {
        joined = group + joined
      } else {
        others.push(group)
      }
    }

    found = others + [joined]
  }

  found.sorted_by(group => -group.size)
}

// Splits a group into rows and columns of pads, taking the fullest first, and then the tightest.
pub fn rows_and_columns(scene: Scene, take rest: List<Size>) -> List<List<Size>> {
  var found = List<List<Size>>()
  loop {
    choices = rest.flat_map(i => [down, across].map(along => {
      rest.filter(j => j == i or scene.ends[i].pad.is_in_line_with(scene.ends[j].pad, along))
    }))

    best =
      choices.min_by(it => (-it.size, point.mm(half_span(scene, it).length()))) else return found
    rest.retain(i => not best.has(i))
    found.push(best)
  }
}

// Down or across, whichever way the group's pads spread further.
pub fn direction(scene: Scene, group: [Size]) -> Vector {
  span = half_span(scene, group)
  if span.y >= span.x { down } else { across }
}

fn half_span(scene: Scene, group: [Size]) -> Vector {
  boxes.enclosing(group.map(i => scene.ends[i].pad.middle)).half
}
