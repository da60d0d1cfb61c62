// The lemmas that the claims in dials.stet rest on.
part of dials

// A stretch holds what's between its ends, and what's past the top of the dial.
proof fn held_by_counting(cycle: Cycle, allowance: Allowance, positions: [Int], start: Int) {
  require 0 <= start < cycle.steps and every position in positions { 0 <= position < cycle.steps }

  spec end = start + cycle.stretch(allowance)
  claim held(cycle, allowance, positions, start)
    == positions.count(position => position < end)
      - positions.count(position => position < start)
      + positions.count(position => position < end - cycle.steps)

  if positions.size > 0 {
    held_by_counting(cycle, allowance, positions[..positions.size - 1], start)
  }
}

// A stretch loses nothing by sliding on to the next noise.
proof fn slides_to_a_noise(cycle: Cycle, allowance: Allowance, positions: [Int], start: Int) {
  require 0 <= start < cycle.steps and every position in positions { 0 <= position < cycle.steps }
  claim positions.is_empty() or any next in positions {
    held(cycle, allowance, positions, start) <= held(cycle, allowance, positions, next)
  }

  if positions.min_by(position => (position - start).floor_mod(cycle.steps)) is some(next) {
    prove every position in positions {
      (position - next).floor_mod(cycle.steps) <= (position - start).floor_mod(cycle.steps)
    }

    prove held(cycle, allowance, positions, start) <= held(cycle, allowance, positions, next)
  }
}

proof fn outranking_is_an_order(dials: [Dial]) {
  claim is_strict_weak_order(dials, (a, b) => a.outranks(b))

  prove every a in dials {
    every b in dials {
      every c in dials { not a.outranks(c) or a.outranks(b) or b.outranks(c) }
    }
  } by {
    fractions_are_ordered(
      a.surplus(),
      a.cycle.steps,
      b.surplus(),
      b.cycle.steps,
      c.surplus(),
      c.cycle.steps,
    )
  }
}

// If a/p <= b/q and b/q <= c/r, then a/p <= c/r.
proof fn fractions_are_ordered(a: i128, p: Steps, b: i128, q: Steps, c: i128, r: Steps) {
  claim if a * q <= b * p and b * r <= c * q { a * r <= c * p }
}

// A score is the surplus over noises × steps, and two dials of one run have the same noises.
proof fn surplus_decides(a: Dial, b: Dial) {
  claim if a.is_comparable_to(b) {
    a.outscores(b) == (a.surplus() * b.cycle.steps > b.surplus() * a.cycle.steps)
  }

  if a.is_comparable_to(b) and a.positions.size > 0 {
    count = a.positions.size
    scaled_a = Fraction { above: a.surplus(), below: count * a.cycle.steps }
    scaled_b = Fraction { above: b.surplus(), below: count * b.cycle.steps }
    equal_fractions_agree(a.score(), scaled_a, b.score())
    equal_fractions_agree(b.score(), scaled_b, scaled_a)
    common_factor_cancels(a.surplus(), a.cycle.steps, b.surplus(), b.cycle.steps, count)
  }
}

proof fn equal_fractions_agree(a: Fraction, same: Fraction, other: Fraction) {
  require a.below > 0 and same.below > 0 and a.above * same.below == same.above * a.below
  claim a.exceeds(other) == same.exceeds(other) and other.exceeds(a) == other.exceeds(same)

  prove (a.above * other.below - other.above * a.below) * same.below
    == (same.above * other.below - other.above * same.below) * a.below
}

proof fn common_factor_cancels(a: i128, p: Steps, b: i128, q: Steps, factor: Int) {
  claim if factor > 0 { (a * (factor * q) > b * (factor * p)) == (a * q > b * p) }
}
