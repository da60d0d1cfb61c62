// How likely luck is to make a bunch. Some dial always ranks first, even if the noises are random,
// so a part is only a suspect if luck would seldom make such a bunch.
import ./cycles { Allowance, Turn }
import ./dials { Dial }
import ./noises { Noise }

// `max_luck` is how often random noises may be expected to earn that word, on any of the dials.
pub table Confidence | max_luck: F64 {
  likely             | 0.01
  possible           | 0.1
}

// Whether the bunch is more than luck would make of sounds that were spread evenly.
pub fn stands_out(dial: Dial, part_count: Int) -> Bool {
  confidence_at(dial, dial.even_share(), part_count) is not none
}

// `dial` has the `sounds` that the bunches in `set_aside` have left, and those aren't spread
// evenly. If a wheel of 2 turns explains the even turns, the rest can only reach half of a dial of
// 4, and so luck makes larger bunches there.
pub fn confidence_in(
  dial: Dial,
  sounds: [Noise],
  set_aside: [Dial],
  part_count: Int,
) -> Confidence? {
  claim if set_aside.is_empty() { (result is not none) == stands_out(dial, part_count) }

  if set_aside.is_empty() { return confidence_at(dial, dial.even_share(), part_count) }

  chance = chance_in_bunch(dial, sounds.map(sound => sound.turn), set_aside)
  confidence_at(dial, max(chance, dial.even_share()), part_count)
}

// This is enough to show how cycles mesh, and keeps one far-off reading from making a run slow.
const max_turns_counted = 5_000

data TurnCount { all: Int = 0, in_bunch: Int = 0 }

// The chance that a noise like these would fall in the bunch if its part were innocent. Each might
// as well have come at any other turn with the same standing.
fn chance_in_bunch(dial: Dial, sorted: [Turn], set_aside: [Dial]) -> F64 {
  var counts = Map<Standing, TurnCount>()
  for turn in sorted[0]..=min(sorted[sorted.size - 1], sorted[0] + max_turns_counted) {
    edit count = counts.get_or_insert(standing_of(turn, set_aside, dial.allowance), TurnCount {})
    count.all += 1
    if dial.is_in_bunch(dial.cycle.position_of(turn)) { count.in_bunch += 1 }
  }

  expected = sorted.sum(turn => match counts.get(standing_of(turn, set_aside, dial.allowance)) {
    some(count) => F64(count.in_bunch) / F64(count.all)
    none => dial.even_share()  // It's beyond the turns that were counted.
  })

  expected / F64(sorted.size)
}

// Where a turn lies among the bunches that were set aside. A noise that's next to one may belong to
// it, and have been misread. And the first turn after a bunch is seldom skipped, so the next few
// often are, which makes even random noises lean to some of those turns.
type Standing = explained | just_after(bunch: Int, turns: Int) | just_before(bunch: Int) | elsewhere

fn standing_of(turn: Turn, set_aside: [Dial], allowance: Allowance) -> Standing {
  if set_aside.any(it => would_be_read_at(it, turn, 0)) { return :explained }
  for turns in 1..=allowance + 1 {
    bunch = set_aside.find_where(it => would_be_read_at(it, turn, turns)) else continue
    return :just_after(bunch, turns)
  }

  if set_aside.find_where(it => would_be_read_at(it, turn, -1)) is some(i) {
    return :just_before(i)
  }

  :elsewhere
}

// Whether a noise in that dial's bunch would be read at `turn`, if it were that many turns late.
fn would_be_read_at(dial: Dial, turn: Turn, turns_late: Int) -> Bool {
  start = dial.bunch_start + turns_late * dial.cycle.steps_per_turn
  dial.cycle.is_in_stretch(dial.allowance, start, dial.cycle.position_of(turn))
}

fn confidence_at(dial: Dial, chance: F64, part_count: Int) -> Confidence? {
  luck = log_luck(dial, chance).exp() * F64(part_count)
  Confidence.all.first_where(level => luck <= level.max_luck)
}

// The logarithm of a bound on the odds of so large a bunch, if each noise had that `chance` of
// falling in it. It has to begin at some position, and also at some noise. Each gives a bound, and
// the second is the closer one on a finely divided dial, whose stretches overlap.
pub fn log_luck(dial: Dial, chance: F64) -> F64 {
  (size, count) = (dial.bunch_size, dial.positions.size)
  by_position = F64(dial.cycle.steps).ln() + log_chance_of_at_least(size, count, chance)
  by_noise = F64(count).ln() + log_chance_of_at_least(size - 1, count - 1, chance)
  min(by_position, by_noise)
}

// This is a binomial distribution's tail. It's a logarithm, since a long run's is too small for an
// F64.
fn log_chance_of_at_least(hits: Int, tries: Int, chance: F64) -> F64 {
  if F64(hits) <= F64(tries) * chance { return 0.0 }  // So few are no surprise at all.

  log_ways = log_factorial(tries) - log_factorial(hits) - log_factorial(tries - hits)
  log_exactly = log_ways + F64(hits) * chance.ln() + F64(tries - hits) * (1.0 - chance).ln()
  var term = 1.0, sum = 1.0
  for more in hits..tries {
    term *= F64(tries - more) / F64(more + 1) * chance / (1.0 - chance)
    sum += term
  }

  log_exactly + sum.ln()
}

fn log_factorial(n: Int) -> F64 { F64(n + 1).ln_gamma() }

test "the chance of 3 or more sixes in 5 throws is 276 in 7,776" {
  expect log_chance_of_at_least(3, 5, 1.0 / 6.0).exp().is_near(276.0 / 7776.0, 1e-12)
}
