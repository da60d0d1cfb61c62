// When a suspect should be heard next, so that the crew can test it. A counter shows whole turns
// and may be read late, so a few noises only place a fault roughly, and any of several turns may be
// next.
part proofs/forecasts

import ./cycles { Allowance, Cycle, Turn }
import ./suspects { Suspect, is_due }

// For each of the next three laps, gives the turns after `turn` at which the part could really
// sound. Each comes first in some stretch that holds all of the suspect's noises.
pub fn after(turn: Turn, suspect: Suspect) -> List<List<Int>> {
  require not suspect.cycle.is_too_fast(suspect.allowance)

  // The laps are in order. A whole cycle's are no wider than the allowance, and a fractional one's
  // may be a turn wider. So with no allowance, a lap has one turn or two.
  claim result.size == 3 and ends_in_order(result)
  claim every turns in result { rise_by_at_most(turns, suspect.allowance + 1) }
  claim if suspect.cycle.steps_per_turn == 1 {
    every turns in result { rise_by_at_most(turns, suspect.allowance) }
  }

  claim every turns in result {
    every next in turns { next > turn and could_sound_at(suspect, next) }
  }

  // Whichever stretch is the true one, these are its next three laps.
  claim every start in 0..suspect.cycle.steps {
    if fits(suspect, start) {
      any lap: Int { foretells(result, turn, suspect.cycle, start, lap) }
    }
  }

  cycle = suspect.cycle
  starts = fitting_starts(suspect)
  latest = starts.max() else panic("a suspect's noises are all in its bunch")
  next_lap = (turn * cycle.steps_per_turn - latest).floor_div(cycle.steps) + 1
  forecast = List.filled_by(3, i => turns_on_lap(cycle, starts, next_lap + i, turn))
  proof three_laps_suffice(forecast, suspect, turn, starts, latest, next_lap)
  forecast
}

fn turns_on_lap(cycle: Cycle, starts: [Int], lap: Int, gone_by: Turn) -> List<Int> {
  claim lists_lap(result, cycle, starts, lap, gone_by)

  turns = starts.map(start => (lap * cycle.steps + start).ceil_div(cycle.steps_per_turn))
  Set.of(turns.filter(turn => turn > gone_by)).into_list().sorted()
}

// Gives where each stretch that holds all of its noises begins, in steps since turn 0, on the lap
// of its last noise. Each is tried, since on a dial of under two stretches the noises may fit
// either way round, and not in between.
fn fitting_starts(suspect: Suspect) -> List<Int> {
  claim are_all_that_fit(suspect, result)

  Suspect { cycle, allowance, .. } = suspect
  last_heard = suspect.noises.map(noise => noise.turn).max() else panic("a suspect has noises")
  end = last_heard * cycle.steps_per_turn
  positions = Set.of(suspect.noises.map(noise => cycle.position_of(noise.turn)))
  tried = List.filled_by(cycle.spread(allowance), back => end - back)
  starts = tried.filter(start => holds_all(cycle, allowance, start, positions))

  prove every start in tried { starts.has(start) == fits(suspect, start) } by {
    positions_decide(suspect, positions, start)
  }

  prove every start in end - width(suspect) + 1..=end { tried.has(start) } by {
    prove tried[end - start] == start
  }

  proof one_lap_has_every_stretch(suspect, last_heard, starts)
  starts
}

fn holds_all(cycle: Cycle, allowance: Allowance, start: Int, positions: Set<Int>) -> Bool {
  claim result == are_in_stretch(cycle, allowance, start, positions)

  positions.all(position => cycle.is_in_stretch(allowance, start, position))
}

// ## What a forecast has to be

spec fn ends_in_order(forecast: [List<Int>]) -> Bool {
  every i in 1..forecast.size {
    forecast[i - 1][forecast[i - 1].size - 1] < forecast[i][forecast[i].size - 1]
  }
}

// There's at least one turn, and each is later than the one before.
spec fn rise_by_at_most(turns: [Int], limit: Int) -> Bool {
  not turns.is_empty() and every i in 0..turns.size {
    every j in 0..i { turns[j] < turns[i] <= turns[j] + limit }
  }
}

// Whether the stretch that begins at `start` holds all of the suspect's noises.
spec fn fits(suspect: Suspect, start: Int) -> Bool {
  every noise in suspect.noises { is_due(suspect.cycle, suspect.allowance, start, noise.turn) }
}

// The turn that comes first in a stretch is the one that's due with no allowance.
spec fn could_sound_at(suspect: Suspect, turn: Int) -> Bool {
  any start: Int {
    fits(suspect, start) and is_due(suspect.cycle, 0, start, turn)
  }
}

// The first whole turn in that stretch, on that lap of the dial.
spec fn turn_of(cycle: Cycle, start: Int, lap: Int) -> Int {
  (lap * cycle.steps + start).ceil_div(cycle.steps_per_turn)
}

// The laps before `lap` have gone by, and it and the next two are each in their place. The first
// may have only just gone by, if a later stretch's turn is still to come.
spec fn foretells(forecast: [List<Int>], turn: Turn, cycle: Cycle, start: Int, lap: Int) -> Bool {
  turn_of(cycle, start, lap - 1) <= turn
    and (turn_of(cycle, start, lap) <= turn or forecast[0].has(turn_of(cycle, start, lap)))
    and forecast[1].has(turn_of(cycle, start, lap + 1))
    and forecast[2].has(turn_of(cycle, start, lap + 2))
    and every next in forecast[2] { next <= turn_of(cycle, start, lap + 3) }
}

// The whole turns that are done when a part passes `point`, which is in steps, on that lap.
spec fn reading(cycle: Cycle, point: Int, lap: Int) -> Int {
  (point + lap * cycle.steps).floor_div(cycle.steps_per_turn)
}

// Whether the noise is a reading of that, which is neither early nor later than the allowance.
spec fn is_read_in_time(suspect: Suspect, point: Int, lap: Int, heard_at: Turn) -> Bool {
  0 <= heard_at - reading(suspect.cycle, point, lap) <= suspect.allowance
}

// If the part sounds at one point of its cycle, and the suspect's noises are all such readings of
// that, then the crew is told of every turn at which it will sound, as far as the forecast goes.
pub proof fn skips_no_sound(suspect: Suspect, turn: Turn, point: Int, lap: Int) {
  require suspect.has_evidence_in(suspect.noises) and 0 <= point < suspect.cycle.steps
  require every noise in suspect.noises {
    any heard_on: Int { is_read_in_time(suspect, point, heard_on, noise.turn) }
  }

  claim if after(turn, suspect) returns forecast {
    gives_if_in_reach(forecast, turn, reading(suspect.cycle, point, lap))
  }

  if after(turn, suspect) returns forecast {
    foretold_readings_are_given(forecast, suspect, turn, point, lap)
  }
}

spec fn gives_if_in_reach(forecast: [List<Int>], turn: Turn, sound: Int) -> Bool {
  if turn < sound and any last in forecast[2] { sound <= last } {
    any turns in forecast { turns.has(sound) }
  }
}
