// Only proofs: that the compasses' whole-number root and divisions leave a place close to its arc.
// As in compass.stet, `line` joins the two centres, and an `offset` is along and across that line,
// multiplied by twice its length.

pub spec data Step { x: Int, y: Int }

pub spec fn Step.squared(self) -> Int { @x * @x + @y * @y }

spec fn Step.plus(self, other: Step) -> Step { Step { x: @x + other.x, y: @y + other.y } }

spec fn Step.times(self, factor: Int) -> Step { Step { x: @x * factor, y: @y * factor } }

spec fn Step.turned(self, line: Step) -> Step {
  Step { x: @x * line.x - @y * line.y, y: @x * line.y + @y * line.x }
}

spec fn Step.is_within(self, length: Int) -> Bool { length >= 0 and @squared() <= length * length }

// Its length is within 3 of any radius that rounds down to `radius`.
pub spec fn Step.is_about(self, radius: Int) -> Bool {
  @is_within(radius + 3) and not @is_within(radius - 2)
}

// The offset's length has the square `reach`, but for a root having been rounded down.
pub spec fn is_rooted(offset: Step, reach: Int) -> Bool {
  offset.squared() <= reach <= offset.squared() + 2 * max(offset.x.abs(), offset.y.abs())
}

// What the two divisions left over, if they turned the offset into `paced`.
spec fn remainder(line: Step, offset: Step, paced: Step) -> Step {
  offset.turned(line).plus(paced.times(-2 * line.squared()))
}

pub spec fn is_paced(line: Step, offset: Step, paced: Step) -> Bool {
  lost = remainder(line, offset, paced)
  lost.x.abs() < 2 * line.squared() and lost.y.abs() < 2 * line.squared()
}

// The root loses up to half a centimetre, and the divisions up to one and a half.
pub proof fn stays_near(line: Step, offset: Step, paced: Step, squared: Int, radius: Int) {
  require 0 <= radius, radius * radius <= squared < (radius + 1) * (radius + 1)
  require is_rooted(offset, 4 * line.squared() * squared), is_paced(line, offset, paced)
  claim paced.is_about(radius)

  (base, exact, lost) = (line.squared(), offset.turned(line), remainder(line, offset, paced))
  squares_keep_order(lost.x, 2 * base)
  squares_keep_order(lost.y, 2 * base)  // The same goes for the other axis.

  // Here a centimetre is 2 * base, and less than one each way is less than one and a half in all.
  prove lost.is_within(3 * base)

  // It isn't too long, since the offset wasn't.
  turning_scales(line, offset, radius + 1)
  triangle(exact, 2 * base * (radius + 1), lost.times(-1), 4 * base)
  scaling(paced, radius + 3, 2 * base)

  // If it were too short, the root could have been one larger.
  if paced.is_within(radius - 2) {
    nudge = outward(offset)
    scaling(paced, radius - 2, 2 * base)
    triangle(paced.times(2 * base), 2 * base * (radius - 2), lost, 3 * base)
    triangle(exact, 2 * base * (radius - 2) + 3 * base, nudge.turned(line), base)
    turning_scales(line, offset.plus(nudge), radius)
    mul_monotonic(radius * radius, squared, 4 * base)
  }
}

// Rounding can't carry a place far over the line, or far back along it.
pub proof fn keeps_its_sides(line: Step, offset: Step, paced: Step) {
  require is_paced(line, offset, paced)

  spec slack = line.x.abs() + line.y.abs()
  claim (offset.x - 2 * (line.x * paced.x + line.y * paced.y)).abs() <= 2 * slack
  claim (offset.y - 2 * (line.x * paced.y - line.y * paced.x)).abs() <= 2 * slack

  (base, lost) = (line.squared(), remainder(line, offset, paced))
  small_shadow(line, lost, base, offset.x - 2 * (line.x * paced.x + line.y * paced.y))
  across = Step { x: -line.y, y: line.x }
  small_shadow(across, lost, base, offset.y - 2 * (line.x * paced.y - line.y * paced.x))
}

proof fn small_shadow(line: Step, lost: Step, base: Int, shadow: Int) {
  require lost.x.abs() < 2 * base, lost.y.abs() < 2 * base
  require shadow * base == line.x * lost.x + line.y * lost.y
  claim shadow.abs() <= 2 * (line.x.abs() + line.y.abs())

  mul_monotonic(lost.y.abs(), 2 * base, line.y.abs())
}

// The step of one that lengthens an offset most.
spec fn outward(offset: Step) -> Step {
  if offset.x.abs() >= offset.y.abs() {
    Step { x: if offset.x >= 0 { 1 } else { -1 }, y: 0 }
  } else {
    Step { x: 0, y: if offset.y >= 0 { 1 } else { -1 } }
  }
}

proof fn turning_scales(line: Step, offset: Step, radius: Int) {
  spec base = line.squared()

  require base > 0, radius >= 0

  claim offset.turned(line).is_within(2 * base * radius)
    == (offset.squared() <= 4 * base * radius * radius)

  prove offset.turned(line).squared() == base * offset.squared()
}

proof fn scaling(step: Step, length: Int, factor: Int) {
  require factor > 0, length >= 0
  claim step.times(factor).is_within(factor * length) == step.is_within(length)
}

// The triangle inequality.
proof fn triangle(one: Step, m: Int, other: Step, n: Int) {
  require one.is_within(m), other.is_within(n)
  claim one.plus(other).is_within(m + n)

  (dot, cross) = (one.x * other.x + one.y * other.y, one.x * other.y - one.y * other.x)
  prove dot * dot + cross * cross == one.squared() * other.squared()
  prove one.squared() * other.squared() <= (m * m) * (n * n)
  prove dot * dot <= (m * n) * (m * n)
  squares_keep_order(dot, m * n)
}

proof fn squares_keep_order(a: Int, b: Int) {
  require b >= 0
  claim (a.abs() <= b) == (a * a <= b * b)
}
