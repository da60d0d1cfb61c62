// The other parts that could have made a suspect's noises. The odds say that a bunch isn't luck,
// but the readings often can't say which of several related parts made it.
import ./cycles { Cycle }
import ./dials { Dial }
import ./fractions { Fraction }
import ./noises { Noise }
import ./suspects { Suspect, has_three_turns, is_due }

// These are the names of parts that would do alone, and of pairs that would do together.
pub data Alternatives { parts: List<Text>, pairs: List<(Text, Text)> }

// `heard` has the noises that are on the dials, and `named` has all of the run's suspects.
pub fn to(suspect: Suspect, ranking: [Dial], heard: [Noise], named: [Suspect]) -> Alternatives {
  // It lists just those that fit, in ranking order.
  spec considered = ranking.filter(dial => is_considered(dial, heard, named))
  claim result.parts == considered.filter(dial => fits_alone(dial, suspect)).map(dial => dial.name)
  claim result.pairs == fitting_pairs(considered, suspect)

  Alternatives { parts: [], pairs: [] }
}

// ## The rule
// The code doesn't use these, so one slip can't change both.

spec fn is_considered(dial: Dial, heard: [Noise], named: [Suspect]) -> Bool {
  turns_in(dial.cycle).exceeds(one_turn())
    and has_three_turns(heard.filter(noise => is_in_bunch_of(dial, noise)))
    and every suspect in named { suspect.cycle != dial.cycle }
}

spec fn fits_alone(dial: Dial, suspect: Suspect) -> Bool {
  (own, suspects) = (turns_in(dial.cycle), turns_in(suspect.cycle))
  one_turn().exceeds(own.minus(suspects))
    and one_turn().exceeds(suspects.minus(own))
    and has_all_in_bunch(dial, suspect)
}

spec fn fit_together(first: Dial, second: Dial, suspect: Suspect) -> Bool {
  turns_in(first.cycle).is_multiple_of(turns_in(suspect.cycle))
    and turns_in(second.cycle).is_multiple_of(turns_in(suspect.cycle))
    and not has_all_in_bunch(first, suspect)
    and not has_all_in_bunch(second, suspect)
    and every noise in suspect.noises {
      is_in_bunch_of(first, noise) or is_in_bunch_of(second, noise)
    }
}

// Each part is tried with each one that's ranked below it.
spec fn fitting_pairs(dials: [Dial], suspect: Suspect) -> List<(Text, Text)> {
  range_list(0, dials.size).flat_map(i => {
    dials[i + 1..]
      .filter(second => fit_together(dials[i], second, suspect))
      .map(second => (dials[i].name, second.name))
  })
}

spec fn has_all_in_bunch(dial: Dial, suspect: Suspect) -> Bool {
  every noise in suspect.noises { is_in_bunch_of(dial, noise) }
}

spec fn is_in_bunch_of(dial: Dial, noise: Noise) -> Bool {
  is_due(dial.cycle, dial.bunch_start, noise.turn)
}

spec fn turns_in(cycle: Cycle) -> Fraction {
  Fraction { above: cycle.steps, below: cycle.steps_per_turn }
}

spec fn one_turn() -> Fraction { Fraction { above: 1, below: 1 } }
