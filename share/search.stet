// Decides which parts to blame, if any.
part proofs/search

import ./cycles { Allowance }
import ./dials { Dial }
import ./noises { Noise }
import ./odds { Confidence }
import ./suspects { Suspect, are_apart, has_three_turns, is_due, position_decides }

// Two sounds are a coincidence, however long the cycle.
const min_sounds_in_bunch = 3
const max_suspects = 4

// Each suspect may also make a bunch of early readings, and one of late ones.
const max_bunches = 3 * max_suspects

// Finds the best suspect, sets its noises aside, and looks again. That uncovers a second fault, and
// clears a part that only bunches because its cycle divides the culprit's.
pub fn find(ranking: [Dial], noises: [Noise], allowance: Allowance) -> List<Suspect> {
  claim every suspect in result {
    suspect.allowance == allowance
      and suspect.is_listed_in(ranking)
      and suspect.has_evidence_in(noises)
  }

  claim are_apart(result) and result.size <= 4

  // The first is charged with all the noises in its bunch.
  claim if result.first() is some(first) { first.has_all_due_in(noises) }

  var suspects = List<Suspect>(), set_aside = List<Dial>()
  var unexplained: List<Noise> = noises
  for _ in 0..max_bunches {
    invariant every noise in unexplained { noises.has(noise) }
    invariant every earlier in suspects {
      earlier.allowance == allowance
        and earlier.is_listed_in(ranking)
        and earlier.has_evidence_in(noises)
        and every noise in unexplained { not earlier.is_due_at(noise.turn) }
    }

    invariant are_apart(suspects) and suspects.size <= max_suspects
    invariant if suspects.first() is some(first) {
      first.has_all_due_in(noises)
    } else {
      unexplained == noises and set_aside.is_empty()
    }

    if suspects.size == max_suspects { break }
    sounds = one_for_each_sound(unexplained, allowance)
    best = strongest_bunch(ranking, sounds, allowance) else break
    if not odds.stands_out(best, ranking.size) { break }

    // A part bunches twice if the counter was often read later than the allowance.
    is_new = not suspects.any(earlier => earlier.cycle == best.cycle)
    if is_new and odds.confidence_in(best, sounds, set_aside, ranking.size) is some(confidence) {
      suspect = accuse(best, ranking, unexplained, confidence)
      proof bunch_has_three_turns(suspect, best, sounds)
      suspects.push(suspect)
    }

    unexplained.retain(noise => not explains(best, noise))
    set_aside.push(best)
  }

  suspects
}

// Wraps the sounds round each part's dial, and gives the one whose bunch is least like luck.
fn strongest_bunch(ranking: [Dial], sounds: [Noise], allowance: Allowance) -> Dial? {
  claim if result is some(best) {
    best.allowance == allowance
      and best.positions == sounds.map(sound => best.cycle.position_of(sound.turn))
      and best.has_busiest_bunch()
      and best.bunch_size >= 3
      and not best.is_too_fast()
      and any dial in ranking { dial.cycle == best.cycle }
  }

  ranking
    .map(dial => dials.wrap(dial.name, dial.cycle, allowance, sounds))
    .filter(dial => dial.bunch_size >= min_sounds_in_bunch and not dial.is_too_fast())
    .min_by(dial => odds.log_luck(dial, dial.even_share()))
}

fn accuse(best: Dial, ranking: [Dial], noises: [Noise], confidence: Confidence) -> Suspect {
  claim result.cycle == best.cycle and result.allowance == best.allowance
  claim result.bunch_start == best.bunch_start
  claim if any dial in ranking { dial.cycle == best.cycle } { result.is_listed_in(ranking) }
  claim result.has_all_due_in(noises)

  Suspect {
    names: ranking.filter(dial => dial.cycle == best.cycle).map(dial => copy dial.name),
    cycle: best.cycle,
    allowance: best.allowance,
    bunch_start: best.bunch_start,
    noises: noises.filter(noise => explains(best, noise)),
    confidence,
  }
}

fn explains(dial: Dial, noise: Noise) -> Bool {
  claim result == is_due(dial.cycle, dial.allowance, dial.bunch_start, noise.turn)

  proof position_decides(dial.cycle, dial.allowance, dial.bunch_start, noise.turn)
  dial.is_in_bunch(dial.cycle.position_of(noise.turn))
}

// Noises within the allowance of each other may be one sound that two helpers heard, and a click
// and a scrape may share a turn. Those meet on every dial, which is no evidence against any.
fn one_for_each_sound(noises: [Noise], allowance: Allowance) -> List<Noise> {
  claim are_spaced(result, allowance) and every noise in result { noises.has(noise) }

  // A noise is only skipped if it came within the allowance after one of the sounds.
  claim every noise in noises { stands_for(result, noise, allowance) }

  in_order = noises.sorted_by(noise => noise.turn)
  var sounds = List<Noise>()
  for at, noise in in_order {
    invariant are_spaced(sounds, allowance)
      and every earlier in sounds { in_order[..at].has(earlier) }
    invariant every i in 0..at { stands_for(sounds, in_order[i], allowance) }

    if sounds.last() is some(last) and noise.turn <= last.turn + allowance { continue }
    sounds.push(noise)
  }

  sounds
}

spec fn stands_for(sounds: [Noise], noise: Noise, allowance: Allowance) -> Bool {
  any sound in sounds { sound.turn <= noise.turn <= sound.turn + allowance }
}

spec fn are_spaced(noises: [Noise], allowance: Allowance) -> Bool {
  every i in 0..noises.size {
    every j in 0..i { noises[j].turn + allowance < noises[i].turn }
  }
}
