// What the user is told about a leftover: a comment for an inside corner, and else a refusal.
part of leftover

pub fn Leftover.message(self) -> Text {
  if not @is_too_narrow() {
    return "{mm(@depth)} mm is left in the inside corner at {@deepest.label()}"
  }

  (from, to) = (@corners.0.line, @corners.1.line)
  (first, last) = if @is_listed_forward { (from, to) } else { (to, from) }
  lines = if first == last { "at line {first}" } else { "between lines {first} and {last}" }

  walls = if @width is some(width) { "; its walls are {mm(width)} mm apart" } else { "" }
  span = @touches.0.minus(@touches.1).vector().length()
  "the {@kind.name} {lines} is too narrow: the cutter stops between {@touches.0.label()} and "
    + "{@touches.1.label()}, which are {mm(span)} mm apart, and {mm(@depth)} mm short of "
    + "{@deepest.label()}{walls}"
}
