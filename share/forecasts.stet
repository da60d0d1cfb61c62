// When a suspect should be heard next, so that the crew can test it. A counter shows whole turns,
// so a few noises only place a fractional cycle's fault roughly, and either of two turns may be
// next.
part proofs/forecasts

import ./cycles { Cycle, Turn }
import ./suspects { Suspect, is_due }

// For each of the next three laps, gives the turns after `turn` that fit with the suspect's noises.
pub fn after(turn: Turn, suspect: Suspect) -> List<List<Int>> {
  require not suspect.cycle.is_too_fast(0)

  // The laps are in order. Each has one turn or two, and a whole cycle's has one.
  claim result.size == 3 and ends_in_order(result)
  claim every turns in result {
    turns.size == 1 or (turns.size == 2 and turns[0] + 1 == turns[1])
  }

  claim if suspect.cycle.steps_per_turn == 1 {
    every turns in result { turns.size == 1 }
  }

  claim every turns in result {
    every next in turns { next > turn and could_sound_at(suspect, next) }
  }

  // Whichever stretch is the true one, these are its next three laps.
  claim every start in 0..suspect.cycle.steps {
    if fits(suspect, start) {
      any lap: Int { foretells(result, turn, suspect.cycle, start, lap) }
    }
  }

  cycle = suspect.cycle
  (earliest, latest) = outermost_starts(suspect)
  next_lap = (turn * cycle.steps_per_turn - latest).floor_div(cycle.steps) + 1
  forecast = List.filled_by(3, i => turns_on_lap(cycle, earliest, latest, next_lap + i, turn))
  proof three_laps_suffice(forecast, suspect, turn, earliest, latest, next_lap)
  forecast
}

fn turns_on_lap(cycle: Cycle, earliest: Int, latest: Int, lap: Int, gone_by: Turn) -> List<Int> {
  claim result == turns_between(cycle, earliest, latest, lap, gone_by)

  first = (lap * cycle.steps + earliest).ceil_div(cycle.steps_per_turn)
  last = (lap * cycle.steps + latest).ceil_div(cycle.steps_per_turn)
  if gone_by < first < last { [first, last] } else { [last] }
}

// Of the stretches that hold all of its noises, gives where the earliest and the latest begin, in
// steps since turn 0, on the lap of its last noise. Each is tried, since on a dial of under two
// turns the noises may fit either way round.
fn outermost_starts(suspect: Suspect) -> (Int, Int) {
  claim are_outermost(suspect, result.0, result.1)

  cycle = suspect.cycle
  last_heard = suspect.noises.map(noise => noise.turn).max() else panic("a suspect has noises")
  end = last_heard * cycle.steps_per_turn
  positions = Set.of(suspect.noises.map(noise => cycle.position_of(noise.turn)))
  tried = List.filled_by(cycle.steps_per_turn, back => end - back)
  starts = tried.filter(start => holds_all(cycle, start, positions))
  (some(earliest), some(latest)) =
    (starts.min(), starts.max()) else panic("a suspect's noises are all in its bunch")

  prove every start in tried { starts.has(start) == fits(suspect, start) } by {
    positions_decide(suspect, positions, start)
  }

  prove every start in end - cycle.steps_per_turn + 1..=end { tried.has(start) } by {
    prove tried[end - start] == start
  }

  proof one_lap_has_every_stretch(suspect, last_heard, earliest, latest)
  (earliest, latest)
}

fn holds_all(cycle: Cycle, start: Int, positions: Set<Int>) -> Bool {
  claim result == are_within_a_turn(cycle, start, positions)

  positions.all(position => cycle.is_in_stretch(0, start, position))
}

// ## What a forecast has to be

spec fn ends_in_order(forecast: [List<Int>]) -> Bool {
  every i in 1..forecast.size {
    forecast[i - 1][forecast[i - 1].size - 1] < forecast[i][forecast[i].size - 1]
  }
}

// Whether the stretch that's a turn wide, from `start`, holds all of the suspect's noises.
spec fn fits(suspect: Suspect, start: Int) -> Bool {
  every noise in suspect.noises { is_due(suspect.cycle, 0, start, noise.turn) }
}

spec fn could_sound_at(suspect: Suspect, turn: Int) -> Bool {
  any start: Int { fits(suspect, start) and is_due(suspect.cycle, 0, start, turn) }
}

// The one whole turn that falls in that stretch on that lap of the dial.
spec fn turn_of(cycle: Cycle, start: Int, lap: Int) -> Int {
  (lap * cycle.steps + start).ceil_div(cycle.steps_per_turn)
}

// The laps before `lap` have gone by, and it and the next two are each in their place. The first
// may have only just gone by, if a later stretch's turn is still to come.
spec fn foretells(forecast: [List<Int>], turn: Turn, cycle: Cycle, start: Int, lap: Int) -> Bool {
  turn_of(cycle, start, lap - 1) <= turn
    and (turn_of(cycle, start, lap) <= turn or forecast[0].has(turn_of(cycle, start, lap)))
    and forecast[1].has(turn_of(cycle, start, lap + 1))
    and forecast[2].has(turn_of(cycle, start, lap + 2))
    and every next in forecast[2] { next <= turn_of(cycle, start, lap + 3) }
}

// The whole turns that are done when a part passes `point`, which is in steps, on that lap.
spec fn reading(cycle: Cycle, point: Int, lap: Int) -> Int {
  (point + lap * cycle.steps).floor_div(cycle.steps_per_turn)
}

// If the part sounds at one point of its cycle, and the suspect's noises are exact readings of
// that, then the crew is told of every turn at which it will sound, as far as the forecast goes.
pub proof fn skips_no_sound(suspect: Suspect, turn: Turn, point: Int, lap: Int) {
  require suspect.has_evidence_in(suspect.noises) and 0 <= point < suspect.cycle.steps
  require every noise in suspect.noises {
    any heard_on: Int { noise.turn == reading(suspect.cycle, point, heard_on) }
  }

  claim if after(turn, suspect) returns forecast {
    gives_if_in_reach(forecast, turn, reading(suspect.cycle, point, lap))
  }

  if after(turn, suspect) returns forecast {
    foretold_readings_are_given(forecast, suspect, turn, point, lap)
  }
}

spec fn gives_if_in_reach(forecast: [List<Int>], turn: Turn, sound: Int) -> Bool {
  if turn < sound and any last in forecast[2] { sound <= last } {
    any turns in forecast { turns.has(sound) }
  }
}
