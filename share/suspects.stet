// Decides which parts to blame, if any. Some dial always ranks first, even if the noises are
// random, so a part is only a suspect if luck would seldom make such a bunch.
part proofs/suspects

import ./cycles { Allowance, Cycle, Turn }
import ./dials { Dial }
import ./noises { Noise }

// `max_luck` is how often random noises may be expected to earn that word, on any of the dials.
pub table Confidence | max_luck: F64 {
  likely             | 0.01
  possible           | 0.1
}

// Two sounds are a coincidence, however long the cycle.
const min_sounds_in_bunch = 3
const max_suspects = 4

// Each suspect may also make a bunch of early readings, and one of late ones.
const max_bunches = 3 * max_suspects

// Parts that have the same cycle can't be told apart, so one suspect may have several names.
pub data Suspect {
  names: List<Text>,
  cycle: Cycle,
  allowance: Allowance,
  bunch_start: Int,
  noises: List<Noise>,
  confidence: Confidence,
}

// It names every part that has its cycle and no other, and there's at least one.
pub spec fn Suspect.is_listed_in(self, ranking: [Dial]) -> Bool {
  not @names.is_empty() and every name: Text {
    @names.has(name) == any dial in ranking { dial.name == name and dial.cycle == @cycle }
  }
}

// Its noises were heard, lie in its bunch, and came at three turns that are more than the
// allowance apart. That bunch is less than the whole dial.
pub spec fn Suspect.has_evidence_in(self, heard: [Noise]) -> Bool {
  (@allowance + 1) * @cycle.steps_per_turn < @cycle.steps
    and 0 <= @bunch_start < @cycle.steps
    and has_three_turns(@noises, @allowance)
    and every noise in @noises { heard.has(noise) and @is_due_at(noise.turn) }
}

pub spec fn has_three_turns(noises: [Noise], allowance: Allowance) -> Bool {
  any a in noises {
    any b in noises {
      any c in noises { a.turn + allowance < b.turn and b.turn + allowance < c.turn }
    }
  }
}

// Whether that turn falls in its bunch.
pub spec fn Suspect.is_due_at(self, turn: Int) -> Bool {
  is_due(@cycle, @allowance, @bunch_start, turn)
}

pub spec fn is_due(cycle: Cycle, allowance: Allowance, bunch_start: Int, turn: Int) -> Bool {
  (turn * cycle.steps_per_turn - bunch_start).floor_mod(cycle.steps)
    < (allowance + 1) * cycle.steps_per_turn
}

pub spec fn Suspect.has_all_due_in(self, heard: [Noise]) -> Bool {
  @noises == heard.filter(noise => @is_due_at(noise.turn))
}

// No part is blamed twice, and no noise is held against two suspects.
pub spec fn are_apart(suspects: [Suspect]) -> Bool {
  every i in 0..suspects.size {
    every j in 0..i {
      suspects[i].cycle != suspects[j].cycle
        and every noise in suspects[i].noises { not suspects[j].is_due_at(noise.turn) }
    }
  }
}

// Finds the best suspect, sets its noises aside, and looks again. That uncovers a second fault, and
// clears a part that only bunches because its cycle divides the culprit's.
pub fn find(ranking: [Dial], noises: [Noise], allowance: Allowance) -> List<Suspect> {
  claim every suspect in result {
    suspect.allowance == allowance
      and suspect.is_listed_in(ranking)
      and suspect.has_evidence_in(noises)
  }

  claim are_apart(result) and result.size <= 4

  // The first is charged with all the noises in its bunch.
  claim if result.first() is some(first) { first.has_all_due_in(noises) }

  var suspects = List<Suspect>(), set_aside = List<Dial>()
  var unexplained: List<Noise> = noises
  for _ in 0..max_bunches {
    invariant every noise in unexplained { noises.has(noise) }
    invariant every earlier in suspects {
      earlier.allowance == allowance
        and earlier.is_listed_in(ranking)
        and earlier.has_evidence_in(noises)
        and every noise in unexplained { not earlier.is_due_at(noise.turn) }
    }

    invariant are_apart(suspects) and suspects.size <= max_suspects
    invariant if suspects.first() is some(first) {
      first.has_all_due_in(noises)
    } else {
      unexplained == noises and set_aside.is_empty()
    }

    if suspects.size == max_suspects { break }
    sounds = one_for_each_sound(unexplained, allowance)
    best = strongest_bunch(ranking, sounds, allowance) else break
    if not stands_out(best, ranking.size) { break }

    // A part bunches twice if the counter was often read later than the allowance.
    is_new = not suspects.any(earlier => earlier.cycle == best.cycle)
    if is_new and confidence_in(best, sounds, set_aside, ranking.size) is some(confidence) {
      suspect = accuse(best, ranking, unexplained, confidence)
      proof bunch_has_three_turns(suspect, best, sounds)
      suspects.push(suspect)
    }

    unexplained.retain(noise => not explains(best, noise))
    set_aside.push(best)
  }

  suspects
}

// Wraps the sounds round each part's dial, and gives the one whose bunch is least like luck.
fn strongest_bunch(ranking: [Dial], sounds: [Noise], allowance: Allowance) -> Dial? {
  claim if result is some(best) {
    best.allowance == allowance
      and best.positions == sounds.map(sound => best.cycle.position_of(sound.turn))
      and best.has_busiest_bunch()
      and best.bunch_size >= 3
      and not best.is_too_fast()
      and any dial in ranking { dial.cycle == best.cycle }
  }

  ranking
    .map(dial => dials.wrap(dial.name, dial.cycle, allowance, sounds))
    .filter(dial => dial.bunch_size >= min_sounds_in_bunch and not dial.is_too_fast())
    .min_by(dial => log_luck(dial, dial.even_share()))
}

fn accuse(best: Dial, ranking: [Dial], noises: [Noise], confidence: Confidence) -> Suspect {
  claim result.cycle == best.cycle and result.allowance == best.allowance
  claim result.bunch_start == best.bunch_start
  claim if any dial in ranking { dial.cycle == best.cycle } { result.is_listed_in(ranking) }
  claim result.has_all_due_in(noises)

  Suspect {
    names: ranking.filter(dial => dial.cycle == best.cycle).map(dial => copy dial.name),
    cycle: best.cycle,
    allowance: best.allowance,
    bunch_start: best.bunch_start,
    noises: noises.filter(noise => explains(best, noise)),
    confidence,
  }
}

fn explains(dial: Dial, noise: Noise) -> Bool {
  claim result == is_due(dial.cycle, dial.allowance, dial.bunch_start, noise.turn)

  proof position_decides(dial.cycle, dial.allowance, dial.bunch_start, noise.turn)
  dial.is_in_bunch(dial.cycle.position_of(noise.turn))
}

// Noises within the allowance of each other may be one sound that two helpers heard, and a click
// and a scrape may share a turn. Those meet on every dial, which is no evidence against any.
fn one_for_each_sound(noises: [Noise], allowance: Allowance) -> List<Noise> {
  claim are_spaced(result, allowance) and every noise in result { noises.has(noise) }

  // A noise is only skipped if it came within the allowance after one of the sounds.
  claim every noise in noises { stands_for(result, noise, allowance) }

  in_order = noises.sorted_by(noise => noise.turn)
  var sounds = List<Noise>()
  for at, noise in in_order {
    invariant are_spaced(sounds, allowance)
      and every earlier in sounds { in_order[..at].has(earlier) }
    invariant every i in 0..at { stands_for(sounds, in_order[i], allowance) }

    if sounds.last() is some(last) and noise.turn <= last.turn + allowance { continue }
    sounds.push(noise)
  }

  sounds
}

spec fn stands_for(sounds: [Noise], noise: Noise, allowance: Allowance) -> Bool {
  any sound in sounds { sound.turn <= noise.turn <= sound.turn + allowance }
}

spec fn are_spaced(noises: [Noise], allowance: Allowance) -> Bool {
  every i in 0..noises.size {
    every j in 0..i { noises[j].turn + allowance < noises[i].turn }
  }
}

// ## The odds

// Whether the bunch is more than luck would make of sounds that were spread evenly.
fn stands_out(dial: Dial, part_count: Int) -> Bool {
  confidence_at(dial, dial.even_share(), part_count) is not none
}

// `dial` has the `sounds` that the bunches in `set_aside` have left, and those aren't spread
// evenly. If a wheel of 2 turns explains the even turns, the rest can only reach half of a dial of
// 4, and so luck makes larger bunches there.
fn confidence_in(dial: Dial, sounds: [Noise], set_aside: [Dial], part_count: Int) -> Confidence? {
  claim if set_aside.is_empty() { (result is not none) == stands_out(dial, part_count) }

  if set_aside.is_empty() { return confidence_at(dial, dial.even_share(), part_count) }

  chance = chance_in_bunch(dial, sounds.map(sound => sound.turn), set_aside)
  confidence_at(dial, max(chance, dial.even_share()), part_count)
}

// This is enough to show how cycles mesh, and keeps one far-off reading from making a run slow.
const max_turns_counted = 5_000

data TurnCount { all: Int = 0, in_bunch: Int = 0 }

// The chance that a noise like these would fall in the bunch if its part were innocent. Each might
// as well have come at any other turn with the same standing.
fn chance_in_bunch(dial: Dial, sorted: [Turn], set_aside: [Dial]) -> F64 {
  var counts = Map<Standing, TurnCount>()
  for turn in sorted[0]..=min(sorted[sorted.size - 1], sorted[0] + max_turns_counted) {
    edit count = counts.get_or_insert(standing_of(turn, set_aside, dial.allowance), TurnCount {})
    count.all += 1
    if dial.is_in_bunch(dial.cycle.position_of(turn)) { count.in_bunch += 1 }
  }

  expected = sorted.sum(turn => match counts.get(standing_of(turn, set_aside, dial.allowance)) {
    some(count) => F64(count.in_bunch) / F64(count.all)
    none => dial.even_share()  // It's beyond the turns that were counted.
  })

  expected / F64(sorted.size)
}

// Where a turn lies among the bunches that were set aside. A noise that's next to one may belong to
// it, and have been misread. And the first turn after a bunch is seldom skipped, so the next few
// often are, which makes even random noises lean to some of those turns.
type Standing = explained | just_after(bunch: Int, turns: Int) | just_before(bunch: Int) | elsewhere

fn standing_of(turn: Turn, set_aside: [Dial], allowance: Allowance) -> Standing {
  if set_aside.any(it => would_be_read_at(it, turn, 0)) { return :explained }
  for turns in 1..=allowance + 1 {
    bunch = set_aside.find_where(it => would_be_read_at(it, turn, turns)) else continue
    return :just_after(bunch, turns)
  }

  if set_aside.find_where(it => would_be_read_at(it, turn, -1)) is some(i) {
    return :just_before(i)
  }

  :elsewhere
}

// Whether a noise in that dial's bunch would be read at `turn`, if it were that many turns late.
fn would_be_read_at(dial: Dial, turn: Turn, turns_late: Int) -> Bool {
  start = dial.bunch_start + turns_late * dial.cycle.steps_per_turn
  dial.cycle.is_in_stretch(dial.allowance, start, dial.cycle.position_of(turn))
}

fn confidence_at(dial: Dial, chance: F64, part_count: Int) -> Confidence? {
  luck = log_luck(dial, chance).exp() * F64(part_count)
  Confidence.all.first_where(level => luck <= level.max_luck)
}

// The logarithm of a bound on the odds of so large a bunch, if each noise had that `chance` of
// falling in it. It has to begin at some position, and also at some noise. Each gives a bound, and
// the second is the closer one on a finely divided dial, whose stretches overlap.
fn log_luck(dial: Dial, chance: F64) -> F64 {
  (size, count) = (dial.bunch_size, dial.positions.size)
  by_position = F64(dial.cycle.steps).ln() + log_chance_of_at_least(size, count, chance)
  by_noise = F64(count).ln() + log_chance_of_at_least(size - 1, count - 1, chance)
  min(by_position, by_noise)
}

// This is a binomial distribution's tail. It's a logarithm, since a long run's is too small for an
// F64.
fn log_chance_of_at_least(hits: Int, tries: Int, chance: F64) -> F64 {
  if F64(hits) <= F64(tries) * chance { return 0.0 }  // So few are no surprise at all.

  log_ways = log_factorial(tries) - log_factorial(hits) - log_factorial(tries - hits)
  log_exactly = log_ways + F64(hits) * chance.ln() + F64(tries - hits) * (1.0 - chance).ln()
  var term = 1.0, sum = 1.0
  for more in hits..tries {
    term *= F64(tries - more) / F64(more + 1) * chance / (1.0 - chance)
    sum += term
  }

  log_exactly + sum.ln()
}

fn log_factorial(n: Int) -> F64 { F64(n + 1).ln_gamma() }

// ## Asking about suspects

pub fn include(suspects: [Suspect], dial: Dial) -> Bool {
  suspects.any(suspect => suspect.cycle == dial.cycle)
}

// Gives where the stretch that's shaded on that dial begins.
pub fn shading_start(suspects: [Suspect], dial: Dial) -> Int {
  // A suspect's dial shades the bunch that it's blamed for, and any other shades its busiest.
  claim if are_apart(suspects) {
    every suspect in suspects {
      if suspect.cycle == dial.cycle { result == suspect.bunch_start }
    }
  }

  claim if every suspect in suspects { suspect.cycle != dial.cycle } { result == dial.bunch_start }

  suspects.first_where(suspect => suspect.cycle == dial.cycle)?.bunch_start else dial.bunch_start
}
