// The other parts that could have made a suspect's noises. The odds say that a bunch isn't luck,
// but the readings often can't say which of several related parts made it.
import ./cycles { Allowance, Cycle }
import ./dials { Dial }
import ./fractions { Fraction }
import ./noises { Noise }
import ./suspects { Suspect, has_three_turns, is_due }

// These are the names of parts that would do alone, and of pairs that would do together.
pub data Alternatives { parts: List<Text>, pairs: List<(Text, Text)> }

// `heard` has the noises that are on the dials, and `named` has all of the run's suspects.
pub fn to(suspect: Suspect, ranking: [Dial], heard: [Noise], named: [Suspect]) -> Alternatives {
  // It lists just those that fit, in ranking order.
  spec considered = ranking.filter(dial => is_considered(dial, heard, named))
  claim result.parts == considered.filter(dial => fits_alone(dial, suspect)).map(dial => dial.name)
  claim result.pairs
    == covering_pairs(considered.filter(dial => may_be_paired(dial, suspect)), suspect)

  candidates = ranking.filter(dial => is_candidate(dial, heard, named))
  near = candidates.filter(dial => could_replace(dial, suspect))
  slower = candidates.filter(dial => could_share(dial, suspect))
  Alternatives { parts: near.map(dial => copy dial.name), pairs: pairs_among(slower, suspect) }
}

fn is_candidate(dial: Dial, heard: [Noise], named: [Suspect]) -> Bool {
  claim result == is_considered(dial, heard, named)

  if dial.is_too_fast() or suspects.include(named, dial) { return false }
  are_at_three_turns(heard.filter(noise => holds(dial, noise)), dial.allowance)
}

// Noises within the allowance of each other may be one sound, so counting them wouldn't do.
fn are_at_three_turns(noises: [Noise], allowance: Allowance) -> Bool {
  claim result == has_three_turns(noises, allowance)

  first = noises.min_by(noise => noise.turn) else return false
  last = noises.max_by(noise => noise.turn) else return false
  noises.any(noise => first.turn + allowance < noise.turn < last.turn - allowance)
}

fn could_replace(dial: Dial, suspect: Suspect) -> Bool {
  claim result == fits_alone(dial, suspect)

  dial.cycle.is_near(suspect.cycle) and suspect.noises.all(noise => holds(dial, noise))
}

fn could_share(dial: Dial, suspect: Suspect) -> Bool {
  claim result == may_be_paired(dial, suspect)

  suspect.cycle.divides(dial.cycle) and not suspect.noises.all(noise => holds(dial, noise))
}

fn pairs_among(dials: [Dial], suspect: Suspect) -> List<(Text, Text)> {
  claim result == covering_pairs(dials, suspect)

  var pairs = List<(Text, Text)>()
  for at, first in dials {
    invariant pairs
      == range_list(0, at).flat_map(i => pairs_led_by(dials[i], dials[i + 1..], suspect))

    partners = dials[at + 1..].filter(
      second => suspect.noises.all(noise => holds(first, noise) or holds(second, noise))
    )
    pairs += partners.map(second => (copy first.name, copy second.name))
  }

  pairs
}

fn holds(dial: Dial, noise: Noise) -> Bool {
  claim result == is_in_bunch_of(dial, noise)

  proof suspects.position_decides(dial.cycle, dial.allowance, dial.bunch_start, noise.turn)
  dial.is_in_bunch(dial.cycle.position_of(noise.turn))
}

// ## The rule
// The code doesn't use these, so one slip can't change both.

spec fn is_considered(dial: Dial, heard: [Noise], named: [Suspect]) -> Bool {
  turns_in(dial.cycle).exceeds(Fraction { above: dial.allowance + 1, below: 1 })
    and has_three_turns(heard.filter(noise => is_in_bunch_of(dial, noise)), dial.allowance)
    and every suspect in named { suspect.cycle != dial.cycle }
}

spec fn fits_alone(dial: Dial, suspect: Suspect) -> Bool {
  (own, blamed) = (turns_in(dial.cycle), turns_in(suspect.cycle))
  one_turn().exceeds(own.minus(blamed))
    and one_turn().exceeds(blamed.minus(own))
    and has_all_in_bunch(dial, suspect)
}

spec fn may_be_paired(dial: Dial, suspect: Suspect) -> Bool {
  turns_in(dial.cycle).is_multiple_of(turns_in(suspect.cycle))
    and not has_all_in_bunch(dial, suspect)
}

spec fn cover(first: Dial, second: Dial, suspect: Suspect) -> Bool {
  every noise in suspect.noises {
    is_in_bunch_of(first, noise) or is_in_bunch_of(second, noise)
  }
}

// Each part is tried with each one that's ranked below it.
spec fn covering_pairs(dials: [Dial], suspect: Suspect) -> List<(Text, Text)> {
  range_list(0, dials.size).flat_map(i => pairs_led_by(dials[i], dials[i + 1..], suspect))
}

spec fn pairs_led_by(first: Dial, below: [Dial], suspect: Suspect) -> List<(Text, Text)> {
  below.filter(second => cover(first, second, suspect)).map(second => (first.name, second.name))
}

spec fn has_all_in_bunch(dial: Dial, suspect: Suspect) -> Bool {
  every noise in suspect.noises { is_in_bunch_of(dial, noise) }
}

spec fn is_in_bunch_of(dial: Dial, noise: Noise) -> Bool {
  is_due(dial.cycle, dial.allowance, dial.bunch_start, noise.turn)
}

spec fn turns_in(cycle: Cycle) -> Fraction {
  Fraction { above: cycle.steps, below: cycle.steps_per_turn }
}

spec fn one_turn() -> Fraction { Fraction { above: 1, below: 1 } }
