// Why a straightened trace can stand in for the one that was drawn. None of it runs.
part of board

// So it's enough to check a shape against the straightened trace.
pub proof fn apart_as_drawn(
  drawn: Trace,
  straight: Trace,
  outline: Shape,
  limits: Limits,
  except: Int?,
) {
  require straight.takes_in(drawn)
  claim if straight.is_apart_from(outline, limits, except) {
    drawn.is_apart_except_along(outline, limits, straight, except)
  }

  spec radius = limits.trace_radius_nm()
  spec gap = limits.clearance_nm()
  prove every segment in 0..drawn.segment_count() {
    every own in 0..straight.segment_count() {
      if drawn.runs_along(segment, straight.corner(own), straight.corner(own + 1))
          and are_apart(outline, straight.copper(own, radius), gap) {
        are_apart(outline, drawn.copper(segment, radius), gap)
      }
    }
  } by {
    shape.apart_from_piece(
      outline,
      straight.copper(own, radius),
      drawn.copper(segment, radius),
      gap,
    )
  }
}

spec fn Trace.includes_line(self, from: Point, to: Point) -> Bool {
  opaque

  every place: Place {
    every reach: Distance {
      if place.is_beside(from, to, reach) { @runs_beside(place, reach) }
    }
  }
}

proof fn includes_both_parts(drawn: Trace, from: Point, bend: Point, to: Point) {
  require drawn.includes_line(from, bend), drawn.includes_line(bend, to)
  claim if exact.is_straight(from, bend, to) { drawn.includes_line(from, to) }

  prove every place: Place {
    every reach: Distance {
      if exact.is_straight(from, bend, to) and place.is_beside(from, to, reach) {
        drawn.runs_beside(place, reach)
      }
    }
  } by {
    exact.beside_a_part(place, from, bend, to, reach)
  }
}
