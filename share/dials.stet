// Wraps one run's noises round a part's dial, finds where they bunch, and ranks the dials.
part proofs/dials

import ./cycles { Allowance, Cycle, Steps }
import ./fractions { Fraction }
import ./noises { Noise }

// `positions` has one entry for each noise, in the same order. The bunch is the busiest stretch of
// the dial that's one turn wider than the allowance, since a reading can't place a noise more
// closely than that.
pub data Dial {
  name: Text,
  cycle: Cycle,
  allowance: Allowance,
  positions: List<Int>,
  bunch_start: Int,
  bunch_size: Size,
}

pub fn wrap(name: Str, cycle: Cycle, allowance: Allowance, noises: [Noise]) -> Dial {
  claim result.name == name and result.cycle == cycle and result.allowance == allowance
  claim result.positions == noises.map(noise => cycle.position_of(noise.turn))
  claim result.bunch_size <= noises.size
  claim result.has_busiest_bunch()

  positions = noises.map(noise => cycle.position_of(noise.turn))
  bunch_start = busiest_start(cycle, allowance, positions.sorted())
  bunch_size = positions.count(position => cycle.is_in_stretch(allowance, bunch_start, position))
  Dial { name, cycle, allowance, positions, bunch_start, bunch_size }
}

// The bunch's size is the number of noises in its stretch, and no other stretch holds more.
pub spec fn Dial.has_busiest_bunch(self) -> Bool {
  0 <= @bunch_start < @cycle.steps
    and @bunch_size == held(@cycle, @allowance, @positions, @bunch_start)
    and every start in 0..@cycle.steps {
      held(@cycle, @allowance, @positions, start) <= @bunch_size
    }
}

spec fn held(cycle: Cycle, allowance: Allowance, positions: [Int], start: Int) -> Int {
  width = (allowance + 1) * cycle.steps_per_turn
  positions.count(position => (position - start).floor_mod(cycle.steps) < width)
}

// Of the busiest stretches, one begins at a noise, so only those are tried.
fn busiest_start(cycle: Cycle, allowance: Allowance, sorted: [Int]) -> Int {
  proved require sorted.is_sorted() and every position in sorted { 0 <= position < cycle.steps }
  claim 0 <= result < cycle.steps
  claim every start in 0..cycle.steps {
    held(cycle, allowance, sorted, start) <= held(cycle, allowance, sorted, result)
  }

  busiest = sorted.max_by(start => {
    end = start + cycle.stretch(allowance)
    past_the_top = count_below(sorted, end - cycle.steps)
    (count_below(sorted, end) - count_below(sorted, start) + past_the_top, -start)
  })

  prove every start in sorted {
    held(cycle, allowance, sorted, start) <= held(cycle, allowance, sorted, busiest else 0)
  } by {
    held_by_counting(cycle, allowance, sorted, start)
    held_by_counting(cycle, allowance, sorted, busiest else 0)
  }

  prove every start in 0..cycle.steps {
    held(cycle, allowance, sorted, start) <= held(cycle, allowance, sorted, busiest else 0)
  } by {
    slides_to_a_noise(cycle, allowance, sorted, start)
  }

  busiest else 0
}

fn count_below(sorted: [Int], limit: Int) -> Int {
  claim if sorted.is_sorted() { result == sorted.count(position => position < limit) }

  sorted.partition_point(position => position < limit)
}

pub fn Dial.is_too_fast(self) -> Bool { @cycle.is_too_fast(@allowance) }

pub fn Dial.is_in_bunch(self, position: Int) -> Bool {
  @cycle.is_in_stretch(@allowance, @bunch_start, position)
}

// ## Ranking

// The brief's score, exactly: the bunch's share of the noises, less the share that an even spread
// would put in one stretch of the dial. The code doesn't use this, so one slip can't change both.
pub spec fn Dial.score(self) -> Fraction {
  stretches = Fraction { above: @cycle.steps, below: (@allowance + 1) * @cycle.steps_per_turn }
  in_bunch = Fraction { above: @bunch_size, below: @positions.size }
  whole = Fraction { above: 1, below: 1 }
  in_bunch.minus(if stretches.exceeds(whole) { stretches.inverse() } else { whole })
}

// With no noises there are no scores, and all the dials tie.
pub spec fn Dial.outscores(self, other: Dial) -> Bool {
  @positions.size > 0 and @score().exceeds(other.score())
}

// How many more noises the bunch has than an even spread would put there, times the dial's steps so
// that it's a whole number.
fn Dial.surplus(self) -> i128 {
  i128(@bunch_size) * @cycle.steps - i128(@positions.size) * @cycle.stretch(@allowance)
}

// Compares two dials of the same noises exactly, so that rounding never makes a tie or breaks one.
pub fn Dial.outranks(self, other: Dial) -> Bool {
  claim if @is_comparable_to(other) { result == @outscores(other) }

  proof surplus_decides(self, other)
  @surplus() * other.cycle.steps > other.surplus() * @cycle.steps
}

pub spec fn Dial.is_comparable_to(self, other: Dial) -> Bool {
  @bunch_size <= @positions.size and other.bunch_size <= other.positions.size == @positions.size
}

// Puts the dial whose bunch most exceeds an even spread first. Dials that tie stay in order.
pub fn ranked(dials: [Dial]) -> List<Dial> {
  claim is_permutation(result, dials)
  claim is_in_order(result)

  proof outranking_is_an_order(dials)
  var ranking: List<Dial> = dials
  ranking.sort_with((a, b) => a.outranks(b))
  ranking
}

pub spec fn is_in_order(dials: [Dial]) -> Bool {
  every i in 0..dials.size {
    every above in 0..i { not dials[i].outranks(dials[above]) }
  }
}

// A part that has every noise in one place is never beaten by one with a shorter cycle, such as a
// wheel that turns twice as fast and so bunches just as tightly.
pub proof fn culprit_beats_its_echoes(culprit: Dial, other: Dial) {
  require other.bunch_size <= other.positions.size == culprit.positions.size
  require culprit.bunch_size == culprit.positions.size > 0 and culprit.allowance == other.allowance

  spec is_shorter = other.cycle.steps * culprit.cycle.steps_per_turn
    < culprit.cycle.steps * other.cycle.steps_per_turn
  claim if is_shorter
      and culprit.cycle.steps > (culprit.allowance + 1) * culprit.cycle.steps_per_turn {
    culprit.outranks(other)
  }
}

// Counts from 1. Dials that tie have the same rank.
pub fn Dial.rank_among(self, dials: [Dial]) -> Int {
  claim if every other in dials { other.is_comparable_to(self) } {
    result == dials.count(other => other.outscores(self)) + 1
  }

  dials.count(other => other.outranks(self)) + 1
}

// ## Shares
// These are for showing, and the ranking doesn't use them.

pub fn Dial.bunch_share(self) -> F64 {
  if @positions.is_empty() { 0.0 } else { F64(@bunch_size) / F64(@positions.size) }
}

// The share of the noises that the bunch's stretch would hold if they were spread evenly.
pub fn Dial.even_share(self) -> F64 { F64(@cycle.stretch(@allowance)) / F64(@cycle.steps) }
