// The machine builder's older routine, which is in C. old_offset.c answers the port.
import vectors { Vec2, vec2 }

pub port OldOffset {
  // Both lists are x, y, x, y and so on, with a point for each corner.
  extend_edges(corners: [F64], radius: F64) readonly -> List<F64>
    guarded claim result.size == corners.size
}

// Shifts each edge of a closed outline to its left by `radius`, and extends it until it meets its
// neighbors. Returns the point where they meet for each corner, so the path runs straight from each
// point to the next, and from the last to the first.
pub fn path(corners: [Vec2<F64>], radius: F64) -> List<Vec2<F64>> {
  numbers = OldOffset.extend_edges(corners.flat_map(corner => [corner.x, corner.y]), radius)
  List.filled_by(corners.size, i => vec2(numbers[2 * i], numbers[2 * i + 1]))
}
