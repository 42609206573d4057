// The machine builder's older routine, and the C side of old_offset.stet. It's kept for comparison,
// so its spikes and its cuts into the part are not to be mended.
// cc: -lm -ffp-contract=off
#include <math.h>
#include "stet.h"

typedef struct { double x, y; } Vector;

// Returns the unit vector from one corner to another.
static Vector direction(const double *from, const double *to) {
  double x = to[0] - from[0], y = to[1] - from[1];
  double length = hypot(x, y);
  return (Vector){x / length, y / length};
}

// Returns the point where the edges before and after a corner meet, once both are shifted left.
static Vector meeting_point(const double *corner, Vector before, Vector after, double radius) {
  Vector shifted = {corner[0] - radius * before.y, corner[1] + radius * before.x};
  double sine = before.x * after.y - before.y * after.x;
  double cosine = before.x * after.x + before.y * after.y;
  if (fabs(sine) < 1e-12) return shifted;  // Parallel edges never meet.

  double extension = -radius * (1 - cosine) / sine;
  return (Vector){shifted.x + extension * before.x, shifted.y + extension * before.y};
}

static F64List old_offset_extend_edges(F64Slice corners, double radius) {
  size_t count = corners.size / 2;
  F64List path = {0};
  for (size_t i = 0; i < count; i++) {
    const double *previous = corners.data + 2 * ((i + count - 1) % count);
    const double *corner = corners.data + 2 * i;
    const double *next = corners.data + 2 * ((i + 1) % count);
    Vector point = meeting_point(corner, direction(previous, corner), direction(corner, next), radius);
    stet_push(&path, point.x);
    stet_push(&path, point.y);
  }

  return path;
}
