// Decides which parts to blame, if any. Some dial always ranks first, even if the noises are
// random, so a part is only a suspect if luck would seldom make such a bunch.
import ./cycles { Cycle }
import ./dials { Dial }
import ./noises { Noise }

// `max_luck` is how often random noises may be expected to earn that word, on any of the dials.
pub table Confidence | max_luck: F64 {
  likely             | 0.01
  possible           | 0.1
}

// Two noises are a coincidence, however long the cycle.
const min_turns_in_bunch = 3
const max_rounds = 4

// Parts that have the same cycle can't be told apart, so one suspect may have several names.
pub data Suspect {
  names: List<Text>,
  cycle: Cycle,
  bunch_start: Int,
  noises: List<Noise>,
  confidence: Confidence,
}

// Finds the best suspect, sets its noises aside, and looks again. That uncovers a second fault, and
// clears a part that only bunches because its cycle divides the culprit's.
pub fn find(ranking: [Dial], noises: [Noise]) -> List<Suspect> {
  var suspects = List<Suspect>()
  var unexplained: List<Noise> = noises
  for _ in 0..max_rounds {
    suspect = best_suspect(ranking, unexplained) else break
    unexplained.retain(noise => not suspect.explains(noise))

    // A part bunches twice if the counter was often read a turn late.
    if not suspects.any(earlier => earlier.cycle == suspect.cycle) { suspects.push(suspect) }
  }

  suspects
}

fn best_suspect(ranking: [Dial], noises: [Noise]) -> Suspect? {
  // A click and a scrape at one turn meet on every dial, which is no evidence against any.
  moments = one_for_each_turn(noises)
  candidates = ranking
    .map(dial => dials.wrap(dial.name, dial.cycle, moments))
    .filter(dial => dial.bunch_size >= min_turns_in_bunch)
  best = try candidates.min_by(dial => log_luck(dial))

  luck = log_luck(best).exp() * F64(ranking.size)
  Suspect {
    names: ranking.filter(dial => dial.cycle == best.cycle).map(dial => copy dial.name),
    cycle: best.cycle,
    bunch_start: best.bunch_start,
    noises: noises.filter(noise => best.is_in_bunch(best.cycle.position_of(noise.turn))),
    confidence: try Confidence.all.first_where(confidence => luck <= confidence.max_luck),
  }
}

fn one_for_each_turn(noises: [Noise]) -> List<Noise> {
  var by_turn = Map<Int, Noise>()
  for noise in noises { by_turn[noise.turn] = noise }
  by_turn.values()
}

// The logarithm of a bound on the chance that random noises would make so large a bunch. It has to
// begin at some position, and also at some noise. Each gives a bound, and the second is the closer
// one on a finely divided dial, whose stretches overlap.
fn log_luck(dial: Dial) -> F64 {
  (size, count, chance) = (dial.bunch_size, dial.positions.size, dial.even_share())
  by_position = F64(dial.cycle.steps).ln() + log_chance_of_at_least(size, count, chance)
  by_noise = F64(count).ln() + log_chance_of_at_least(size - 1, count - 1, chance)
  min(by_position, by_noise)
}

// This is a binomial distribution's tail. It's a logarithm, since a long run's is too small for an
// F64.
fn log_chance_of_at_least(hits: Int, tries: Int, chance: F64) -> F64 {
  if F64(hits) <= F64(tries) * chance { return 0.0 }  // So few are no surprise at all.

  log_ways = log_factorial(tries) - log_factorial(hits) - log_factorial(tries - hits)
  log_exactly = log_ways + F64(hits) * chance.ln() + F64(tries - hits) * (1.0 - chance).ln()
  var term = 1.0, sum = 1.0
  for more in hits..tries {
    term *= F64(tries - more) / F64(more + 1) * chance / (1.0 - chance)
    sum += term
  }

  log_exactly + sum.ln()
}

fn log_factorial(n: Int) -> F64 { F64(n + 1).ln_gamma() }

pub fn include(suspects: [Suspect], dial: Dial) -> Bool {
  suspects.any(suspect => suspect.cycle == dial.cycle)
}

pub fn Suspect.explains(self, noise: Noise) -> Bool {
  @cycle.is_within_a_turn(@bunch_start, @cycle.position_of(noise.turn))
}

// Returns the next three turns at which this suspect should be heard, so that the crew can test it.
pub fn Suspect.turns_after(self, turn: Int) -> List<Int> {
  Cycle { steps, steps_per_turn } = @cycle
  next_lap = (turn * steps_per_turn - @bunch_start).floor_div(steps) + 1
  List.filled_by(3, i => ((next_lap + i) * steps + @bunch_start).ceil_div(steps_per_turn))
}
