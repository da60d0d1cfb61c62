// What a suspect is, and what has to be true of one. search.stet finds them.
part proofs/suspects

import ./cycles { Allowance, Cycle, Turn }
import ./dials { Dial }
import ./noises { Noise }
import ./odds { Confidence }

// Parts that have the same cycle can't be told apart, so one suspect may have several names.
pub data Suspect {
  names: List<Text>,
  cycle: Cycle,
  allowance: Allowance,
  bunch_start: Int,
  noises: List<Noise>,
  confidence: Confidence,
}

// Whether the dial's part is one of the suspects.
pub fn include(suspects: [Suspect], dial: Dial) -> Bool {
  suspects.any(suspect => suspect.cycle == dial.cycle)
}

// ## What a suspect has to be

// It names every part that has its cycle and no other, and there's at least one.
pub spec fn Suspect.is_listed_in(self, ranking: [Dial]) -> Bool {
  not @names.is_empty() and every name: Text {
    @names.has(name) == any dial in ranking { dial.name == name and dial.cycle == @cycle }
  }
}

// Its noises were heard, lie in its bunch, and came at three turns that are more than the
// allowance apart. That bunch is less than the whole dial.
pub spec fn Suspect.has_evidence_in(self, heard: [Noise]) -> Bool {
  (@allowance + 1) * @cycle.steps_per_turn < @cycle.steps
    and 0 <= @bunch_start < @cycle.steps
    and has_three_turns(@noises, @allowance)
    and every noise in @noises { heard.has(noise) and @is_due_at(noise.turn) }
}

pub spec fn has_three_turns(noises: [Noise], allowance: Allowance) -> Bool {
  any a in noises {
    any b in noises {
      any c in noises { a.turn + allowance < b.turn and b.turn + allowance < c.turn }
    }
  }
}

// Whether that turn falls in its bunch.
pub spec fn Suspect.is_due_at(self, turn: Int) -> Bool {
  is_due(@cycle, @allowance, @bunch_start, turn)
}

pub spec fn is_due(cycle: Cycle, allowance: Allowance, bunch_start: Int, turn: Int) -> Bool {
  (turn * cycle.steps_per_turn - bunch_start).floor_mod(cycle.steps)
    < (allowance + 1) * cycle.steps_per_turn
}

pub spec fn Suspect.has_all_due_in(self, heard: [Noise]) -> Bool {
  @noises == heard.filter(noise => @is_due_at(noise.turn))
}

// No part is blamed twice, and no noise is held against two suspects.
pub spec fn are_apart(suspects: [Suspect]) -> Bool {
  every i in 0..suspects.size {
    every j in 0..i {
      suspects[i].cycle != suspects[j].cycle
        and every noise in suspects[i].noises { not suspects[j].is_due_at(noise.turn) }
    }
  }
}
