// The lemmas that the claims in forecasts.stet rest on.
part of forecasts

spec fn width(suspect: Suspect) -> Int { (suspect.allowance + 1) * suspect.cycle.steps_per_turn }

// It has the turn that each of those stretches gives on that lap, in order, unless that has gone
// by.
spec fn lists_lap(turns: [Int], cycle: Cycle, starts: [Int], lap: Int, gone_by: Turn) -> Bool {
  are_in_order = every i in 0..turns.size {
    every j in 0..i { turns[j] < turns[i] }
  }

  are_due = every next in turns {
    next > gone_by and any start in starts { next == turn_of(cycle, start, lap) }
  }

  are_in_order and are_due and every start in starts {
    turn_of(cycle, start, lap) <= gone_by or turns.has(turn_of(cycle, start, lap))
  }
}

// These stretches fit and overlap, and any other that fits is one of them, give or take whole laps.
spec fn are_all_that_fit(suspect: Suspect, starts: [Int]) -> Bool {
  do_overlap = every start in starts {
    fits(suspect, start) and every other in starts { other < start + width(suspect) }
  }

  do_overlap and every start in 0..suspect.cycle.steps {
    if fits(suspect, start) {
      any laps: Int { starts.has(shifted(suspect.cycle, start, laps)) }
    }
  }
}

spec fn shifted(cycle: Cycle, start: Int, laps: Int) -> Int { laps * cycle.steps + start }

// The last lap whose stretch has begun by that turn.
spec fn lap_of(cycle: Cycle, start: Int, turn: Int) -> Int {
  (turn * cycle.steps_per_turn - start).floor_div(cycle.steps)
}

spec fn are_in_stretch(
  cycle: Cycle,
  allowance: Allowance,
  start: Int,
  positions: Set<Int>,
) -> Bool {
  every position in positions {
    (position - start).floor_mod(cycle.steps) < (allowance + 1) * cycle.steps_per_turn
  }
}

proof fn positions_decide(suspect: Suspect, positions: Set<Int>, start: Int) {
  spec cycle = suspect.cycle

  require every position: Int {
    positions.has(position)
      == any noise in suspect.noises { cycle.position_of(noise.turn) == position }
  }

  claim fits(suspect, start) == are_in_stretch(cycle, suspect.allowance, start, positions)

  prove every noise in suspect.noises { positions.has(cycle.position_of(noise.turn)) }
  prove every noise in suspect.noises {
    is_due(cycle, suspect.allowance, start, noise.turn)
      == ((cycle.position_of(noise.turn) - start).floor_mod(cycle.steps) < width(suspect))
  } by {
    suspects.position_decides(cycle, suspect.allowance, start, noise.turn)
  }
}

// A stretch that holds a noise begins less than its width before it.
proof fn one_lap_has_every_stretch(suspect: Suspect, heard_at: Turn, starts: [Int]) {
  spec cycle = suspect.cycle
  spec end = heard_at * cycle.steps_per_turn

  require any noise in suspect.noises { noise.turn == heard_at }
  require every start in starts { fits(suspect, start) and end - width(suspect) < start <= end }
  require every start in end - width(suspect) + 1..=end {
    if fits(suspect, start) { starts.has(start) }
  }

  claim are_all_that_fit(suspect, starts)

  prove every start in 0..cycle.steps {
    if fits(suspect, start) {
      any laps: Int { starts.has(shifted(cycle, start, laps)) }
    }
  } by {
    if fits(suspect, start) {
      laps = lap_of(cycle, start, heard_at)
      prove is_due(cycle, suspect.allowance, start, heard_at)
      prove end - width(suspect) < shifted(cycle, start, laps) <= end
      shifting_still_fits(suspect, start, laps)
      prove starts.has(shifted(cycle, start, laps))
    }
  }
}

proof fn shifting_still_fits(suspect: Suspect, start: Int, laps: Int) {
  require fits(suspect, start)
  claim fits(suspect, shifted(suspect.cycle, start, laps))

  cycle = suspect.cycle
  prove every noise in suspect.noises {
    is_due(cycle, suspect.allowance, shifted(cycle, start, laps), noise.turn)
  } by {
    suspects.laps_drop_out(noise.turn * cycle.steps_per_turn - start, -laps, cycle.steps)
  }
}

proof fn three_laps_suffice(
  forecast: [List<Int>],
  suspect: Suspect,
  turn: Turn,
  starts: [Int],
  latest: Int,
  next_lap: Int,
) {
  spec cycle = suspect.cycle

  require width(suspect) < cycle.steps and are_all_that_fit(suspect, starts)
  require starts.has(latest) and every start in starts { start <= latest }
  require next_lap == lap_of(cycle, latest, turn) + 1 and forecast.size == 3
  require every i in 0..3 { lists_lap(forecast[i], cycle, starts, next_lap + i, turn) }

  claim ends_in_order(forecast)
  claim every turns in forecast {
    every next in turns { next > turn and could_sound_at(suspect, next) }
  }

  claim every turns in forecast { rise_by_at_most(turns, suspect.allowance + 1) }
  claim if cycle.steps_per_turn == 1 {
    every turns in forecast { rise_by_at_most(turns, suspect.allowance) }
  }

  claim every start in 0..cycle.steps {
    if fits(suspect, start) {
      any lap: Int { foretells(forecast, turn, cycle, start, lap) }
    }
  }

  laps_keep_order(cycle, latest, next_lap + 1, next_lap)
  laps_keep_order(cycle, latest, next_lap + 2, next_lap + 1)
  prove every i in 0..3 {
    is_sound_lap(forecast[i], suspect, turn_of(cycle, latest, next_lap + i))
  } by {
    turn_places_lap(cycle, latest, turn, next_lap + i)
    listed_lap_is_sound(forecast[i], suspect, turn, starts, latest, next_lap + i)
  }

  prove every start in 0..cycle.steps {
    every laps: Int {
      if starts.has(shifted(cycle, start, laps)) {
        any lap: Int { foretells(forecast, turn, cycle, start, lap) }
      }
    }
  } by {
    if starts.has(shifted(cycle, start, laps)) {
      listed_stretch_is_foretold(forecast, cycle, turn, starts, latest, next_lap, start, laps)
    }
  }
}

spec fn is_sound_lap(turns: [Int], suspect: Suspect, last: Int) -> Bool {
  rise_by_at_most(turns, suspect.allowance + 1)
    and (suspect.cycle.steps_per_turn > 1 or rise_by_at_most(turns, suspect.allowance))
    and turns[turns.size - 1] == last
    and every next in turns { could_sound_at(suspect, next) }
}

proof fn listed_lap_is_sound(
  turns: [Int],
  suspect: Suspect,
  turn: Turn,
  starts: [Int],
  latest: Int,
  lap: Int,
) {
  spec cycle = suspect.cycle
  spec last = turn_of(cycle, latest, lap)

  require every start in starts {
    fits(suspect, start) and start <= latest < start + width(suspect)
  }

  require starts.has(latest) and turn < last and lists_lap(turns, cycle, starts, lap, turn)

  claim is_sound_lap(turns, suspect, last)

  prove every start in starts {
    spec own = turn_of(cycle, start, lap)
    could_sound_at(suspect, own)
      and own <= last <= own + suspect.allowance + 1
      and (cycle.steps_per_turn > 1 or last <= own + suspect.allowance)
  } by {
    late_turn_is_due(cycle, 0, start, lap, turn_of(cycle, start, lap))
    starts_keep_order(cycle, start, latest, lap, suspect.allowance + 1)
  }
}

proof fn listed_stretch_is_foretold(
  forecast: [List<Int>],
  cycle: Cycle,
  turn: Turn,
  starts: [Int],
  latest: Int,
  next_lap: Int,
  start: Int,
  laps: Int,
) {
  spec listed = shifted(cycle, start, laps)

  require starts.has(listed) and cycle.steps_per_turn < cycle.steps
  require every other in starts { other <= latest < other + cycle.steps }
  require next_lap == lap_of(cycle, latest, turn) + 1 and forecast.size == 3
  require every i in 0..3 { lists_lap(forecast[i], cycle, starts, next_lap + i, turn) }

  claim foretells(forecast, turn, cycle, start, next_lap + laps)

  prove every i in -1..=3 {
    spec own = turn_of(cycle, start, next_lap + laps + i)
    own == turn_of(cycle, listed, next_lap + i)
      and turn_of(cycle, latest, next_lap + i - 1) <= own <= turn_of(cycle, latest, next_lap + i)
  } by {
    prove turn_of(cycle, start, next_lap + laps + i) == turn_of(cycle, listed, next_lap + i)
    starts_share_a_lap(cycle, listed, latest, next_lap + i)
  }

  prove every other in starts {
    turn_of(cycle, other, next_lap + 2) <= turn_of(cycle, latest, next_lap + 2)
  } by {
    starts_share_a_lap(cycle, other, latest, next_lap + 2)
  }

  turn_places_lap(cycle, latest, turn, next_lap - 1)
  turn_places_lap(cycle, latest, turn, next_lap)
  turn_places_lap(cycle, latest, turn, next_lap + 1)
}

proof fn late_turn_is_due(cycle: Cycle, allowance: Allowance, start: Int, lap: Int, turn: Int) {
  spec is_in_time = 0 <= turn - turn_of(cycle, start, lap) <= allowance
  claim if is_in_time { is_due(cycle, allowance, start, turn) }

  offset = turn * cycle.steps_per_turn - start - lap * cycle.steps
  prove if is_in_time { 0 <= offset < (allowance + 1) * cycle.steps_per_turn }
  suspects.laps_drop_out(offset, lap, cycle.steps)
}

proof fn turn_places_lap(cycle: Cycle, start: Int, turn: Int, lap: Int) {
  claim (turn < turn_of(cycle, start, lap)) == (lap_of(cycle, start, turn) < lap)
}

proof fn starts_keep_order(cycle: Cycle, earlier: Int, later: Int, lap: Int, turns: Int) {
  require earlier <= later < earlier + turns * cycle.steps_per_turn
  claim turn_of(cycle, earlier, lap)
    <= turn_of(cycle, later, lap)
    <= turn_of(cycle, earlier, lap) + turns
}

proof fn starts_share_a_lap(cycle: Cycle, earlier: Int, later: Int, lap: Int) {
  require earlier <= later < earlier + cycle.steps
  claim turn_of(cycle, later, lap - 1) <= turn_of(cycle, earlier, lap) <= turn_of(cycle, later, lap)
}

proof fn laps_keep_order(cycle: Cycle, start: Int, lap: Int, other: Int) {
  require cycle.steps_per_turn < cycle.steps
  claim (turn_of(cycle, start, other) < turn_of(cycle, start, lap)) == (other < lap)
}

// A part's readings are in the stretch whose first turn ends at its point.
proof fn readings_fit(suspect: Suspect, point: Int) {
  spec cycle = suspect.cycle
  spec start = point - cycle.steps_per_turn + 1

  require every noise in suspect.noises {
    any lap: Int { is_read_in_time(suspect, point, lap, noise.turn) }
  }

  claim fits(suspect, start)

  prove every noise in suspect.noises {
    every lap: Int {
      if is_read_in_time(suspect, point, lap, noise.turn) {
        is_due(cycle, suspect.allowance, start, noise.turn)
      }
    }
  } by {
    prove reading(cycle, point, lap) == turn_of(cycle, start, lap)
    late_turn_is_due(cycle, suspect.allowance, start, lap, noise.turn)
  }
}

proof fn foretold_readings_are_given(
  forecast: [List<Int>],
  suspect: Suspect,
  turn: Turn,
  point: Int,
  lap: Int,
) {
  spec cycle = suspect.cycle

  require 0 <= point < cycle.steps and cycle.steps_per_turn < cycle.steps and forecast.size == 3
  require every noise in suspect.noises {
    any heard_on: Int { is_read_in_time(suspect, point, heard_on, noise.turn) }
  }

  require every start in 0..cycle.steps {
    if fits(suspect, start) {
      any first: Int { foretells(forecast, turn, cycle, start, first) }
    }
  }

  claim gives_if_in_reach(forecast, turn, reading(cycle, point, lap))

  laps = if point + 1 < cycle.steps_per_turn { 1 } else { 0 }
  start = shifted(cycle, point - cycle.steps_per_turn + 1, laps)
  readings_fit(suspect, point)
  shifting_still_fits(suspect, point - cycle.steps_per_turn + 1, laps)
  prove 0 <= start < cycle.steps and fits(suspect, start)
  prove reading(cycle, point, lap) == turn_of(cycle, start, lap - laps)
  prove every first: Int {
    if foretells(forecast, turn, cycle, start, first) {
      gives_if_in_reach(forecast, turn, turn_of(cycle, start, lap - laps))
    }
  } by {
    if foretells(forecast, turn, cycle, start, first) {
      foretold_lap_is_given(forecast, cycle, turn, start, first, lap - laps)
    }
  }
}

proof fn foretold_lap_is_given(
  forecast: [List<Int>],
  cycle: Cycle,
  turn: Turn,
  start: Int,
  first: Int,
  lap: Int,
) {
  require cycle.steps_per_turn < cycle.steps and forecast.size == 3
  require foretells(forecast, turn, cycle, start, first)
  claim gives_if_in_reach(forecast, turn, turn_of(cycle, start, lap))

  laps_keep_order(cycle, start, lap, first - 1)
  laps_keep_order(cycle, start, lap, first + 3)
}
